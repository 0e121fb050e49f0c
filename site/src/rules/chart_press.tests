fn finger(x: F64, y: F64 = 0.0, id: Int = 1) -> PointerEvent {
  PointerEvent { id, x, y, touch: true }
}

const click = PointerEvent { click_count: 1 }

test "a finger that slides no more than 8 px is a tap, which counts at its click" {
  var press = ChartPress(true)
  expect press.begin(finger(0.0), 5) is none and press.follow(finger(8.0), 10) is none
  _ = press.lift(finger(8.0))
  expect press.click(click, 10) == Move.go_to(10) and press.click(PointerEvent {}, 10) is none
}

test "past 8 px the clock follows a finger, and past 16 px the page can no longer scroll" {
  var press = ChartPress(true)
  _ = press.begin(finger(0.0), 5)
  (x, is_drag) = each((9.0, false), (16.0, false), (17.0, true))
  expect press.follow(finger(x), 10) == Move.drag_to(10) and press.holds_page_still(1.0)
  expect press.follow(finger(x, y: 50.0), 15) == Move.drag_to(15)
  expect press.holds_page_still(1.0) == is_drag
  expect press.lift(finger(x)) == Move.finish_drag and press.click(click, 15) is none
}

test "a mouse moves the clock for good as it comes down, and a pen drags it" {
  var press = ChartPress(true)
  expect press.begin(PointerEvent { button: 2 }, 5) is none
  expect press.begin(PointerEvent {}, 5) == Move.go_to(5)
  expect press.begin(PointerEvent { pen: true }, 5) == Move.drag_to(5)
}

test "a second finger undoes a drag, and neither finger then moves the clock" {
  var press = ChartPress(true)
  _ = press.begin(finger(0.0), 5)
  expect press.begin(finger(50.0, id: 2), 50) == Move.undo_drag
  expect press.lift(finger(50.0, id: 2)) is none and press.follow(finger(30.0), 30) is none
  expect press.lift(finger(30.0)) is none and press.click(click, 30) is none
}

test "a chart that follows no drags asks for nothing but a click's tick" {
  var press = ChartPress(false)
  expect press.begin(finger(0.0), 5) is none and press.follow(finger(90.0), 90) is none
  expect not press.holds_page_still(1.0)
  if each(false, true) {
    expect press.lift(finger(90.0)) is none and press.click(click, 90) == Move.go_to(90)
  } else {
    expect press.cancel(finger(90.0)) is none and press.click(click, 90) is none
  }
}
