// Moving the clock by a press or a drag on the chart.
import test_tabs { BrowserTab, wait }
import ../helpers {
  chart, chart_x, clock, held_vents, offer, open_monday_morning, open_monday_noon, press_chart,
  return_to_monday, saved, scroll_to_chart,
}

with test_tabs

test "a press goes to the minute under it and pauses, and a drag follows until it's lifted" {
  tab = open_monday_morning()
  tab.click("Resume")
  press_chart(tab, "10:12 am")
  wait(1s)
  expect clock(tab) == "10:12 am" and held_vents(tab) == ["Wren"]
  tab.pointer_down()
  for (time, reached) in [
    ("9:31 am", "9:31 am"), ("8:45 am", "9:00 am"), ("2:00 pm", "10:20 am"),
    ("10:13 am", "10:13 am"),
  ] {
    tab.point_at(chart, chart_x(tab, time), 50.0)
    expect clock(tab) == reached
  }

  tab.pointer_up()
  tab.point_at(chart, chart_x(tab, "9:31 am"), 50.0)
  tab.right_click(chart)
  expect clock(tab) == "10:13 am" and held_vents(tab) == []
}

test "a finger moves the clock by a tap or a sideways drag, and not by scrolling" {
  tab = open_monday_morning()
  tab.resize(390, 750)
  tab.finger_down(chart, chart_x(tab, "9:30 am"), 80.0)
  tab.finger_move(chart, chart_x(tab, "9:30 am") + 10.0, 10.0)
  tab.finger_up()
  expect clock(tab) == "10:20 am"
  tab.finger_down(chart, chart_x(tab, "9:30 am"), 50.0)
  tab.finger_up()
  expect clock(tab) == "9:30 am"
  tab.finger_down(chart, chart_x(tab, "9:30 am"), 50.0)
  tab.finger_move(chart, chart_x(tab, "10:15 am"), 50.0)
  expect clock(tab) == "10:15 am"
}

test "the clock follows one finger, and stays where it's lifted, in the saved day too" {
  tab = open_monday_noon()
  scroll_to_chart(tab)
  tab.finger_down(chart, chart_x(tab, "11:00 am"), 50.0)
  tab.finger_up()
  expect clock(tab) == "11:00 am"
  tab.finger_down(chart, chart_x(tab, "11:00 am"), 50.0)
  for time in ["10:30 am", "10:05 am"] {
    tab.finger_move(chart, chart_x(tab, time), 50.0)
    expect clock(tab) == time
  }

  tab.finger_up()
  expect clock(tab) == "10:05 am" and held_vents(tab) == ["Wren"]
  tab.reload()
  expect offer(tab) == ["Continue Monday, 10:05 am"]
}

test "a hold that ends during a drag doesn't come back when the drag is undone" {
  tab = open_monday_noon()
  scroll_to_chart(tab)
  tab.key_down("a")
  wait(1s)
  tab.finger_down(chart, chart_x(tab, "11:00 am"), 50.0)
  tab.finger_move(chart, chart_x(tab, "10:05 am"), 50.0)
  tab.key_up("a")
  tab.cancel_touch()
  expect clock(tab) == "12:50 pm" and held_vents(tab) == []
}

// A finger has dragged the clock from 12:50 pm to 10:05 am, where Wren was held, and is still down.
fn drag_to_the_morning() -> BrowserTab {
  tab = open_monday_noon()
  scroll_to_chart(tab)
  tab.finger_down(chart, chart_x(tab, "11:00 am"), 50.0)
  tab.finger_move(chart, chart_x(tab, "10:05 am"), 50.0)
  tab
}

test "a vent that's tapped during a drag stays held if the drag is finished, and not if it's undone" {
  tab = drag_to_the_morning()
  tab.press("a")
  expect held_vents(tab) == ["Heron"]
  if each(false, true) {
    tab.finger_up()
    expect clock(tab) == "10:05 am" and held_vents(tab) == ["Heron"]
  } else {
    tab.cancel_touch()
    expect clock(tab) == "12:50 pm" and held_vents(tab) == []
  }
}

test "resuming, going back or starting over goes on from a drag, which can't then be undone" {
  set_time_limit(120s)
  tab = drag_to_the_morning()
  (keys, time) = each(("pp", "10:05 am"), ("b", "9:50 am"), ("r", "9:00 am"))
  for key in keys.chars { tab.press("{key}") }
  if keys == "r" { tab.click("Start over") }
  before = (tab.screen(), saved(tab))
  tab.cancel_touch()
  expect clock(tab) == time and (tab.screen(), saved(tab)) == before
}

test "a drag may wander up or down, or have a finger on a vent beside it" {
  set_time_limit(120s)
  tab = open_monday_noon()
  scroll_to_chart(tab)
  if each(false, true) { tab.finger_down("Hold Heron", 40.0, 20.0, finger: 2) }
  tab.finger_down(chart, chart_x(tab, "11:00 am"), 50.0)
  tab.finger_move(chart, chart_x(tab, "10:05 am"), 50.0)
  tab.finger_move(chart, chart_x(tab, "10:55 am"), -60.0)
  tab.finger_up()
  expect clock(tab) == "10:55 am"
}

test "a drag to closing shows the evening when the finger lifts" {
  tab = return_to_monday()
  scroll_to_chart(tab)
  tab.finger_down(chart, chart_x(tab, "2:00 pm"), 50.0)
  tab.finger_move(chart, chart_x(tab, "3:05 pm"), 50.0)
  expect clock(tab) == "3:00 pm"
  tab.finger_up()
  expect tab.is_visible("Monday: 3 of 3 wishes granted")
  tab.reload()
  expect offer(tab) == []
}
