const finger = Presser.pointer(1)
const thumb = Presser.pointer(2)

test "a long press ends when it's lifted" {
  pressed = Grip.open.press(:wren, finger, 0.0)
  expect pressed.held() == Geyser.wren
  expect pressed.lift(finger, 351.0).held() is none
}

test "a tap holds until the next press, which lets go at once" {
  tapped = Grip.open.press(:wren, finger, 0.0).lift(finger, 350.0)
  expect tapped.held() == Geyser.wren and tapped.interrupt().held() == Geyser.wren
  expect tapped.press(:wren, finger, 900.0).held() is none
  expect tapped.press(:wren, finger, 900.0).lift(finger, 950.0).held() is none
}

test "a second finger takes the hand over, and lifting the first does nothing" {
  moved = Grip.open.press(:wren, finger, 0.0).press(:heron, thumb, 500.0)
  expect moved.lift(finger, 600.0).held() == Geyser.heron
  expect moved.lift(thumb, 1000.0).held() is none
}
