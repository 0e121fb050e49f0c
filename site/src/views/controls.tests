import test_tabs { BrowserTab, css, role, wait }
import ../helpers { clock, held_vents, open_monday, open_phone, wait_until }

with test_tabs

test "fast forward is three times as fast, until it's pressed again" {
  tab = open_monday()
  tab.press("p")
  wait_until(tab, "9:05 am")
  tab.press("f")
  wait(2s)
  expect clock(tab) == "9:29 am"
  tab.click("Fast forward")
  wait(2s)
  expect clock(tab) == "9:37 am"
}

test "starting over asks first, and then forgets the day and the hand" {
  tab = open_monday()
  tab.click("Hold Heron")
  tab.click("Open the park")
  wait_until(tab, "9:20 am")
  tab.click("Start the day over")
  wait(3s)
  tab.click("Cancel")
  expect clock(tab) == "9:20 am" and tab.is_visible("Release Heron")
  tab.press("r")
  tab.click("Start over")
  expect clock(tab) == "9:00 am"
    and tab.is_visible("Hold Heron")
    and tab.is_visible("Open the park")
  expect tab.texts(css(".ledger .total")) == ["8,100", "8,100"]
}

test "the help pauses the day, and ends a press that it interrupts" {
  tab = open_monday()
  tab.click("Open the park")
  wait_until(tab, "9:05 am")
  tab.key_down("a")
  tab.click("How to play")
  wait(3s)
  tab.key_up("a")
  tab.press("d")
  expect tab.is_visible(role(:dialog, "How to play"))
  tab.click("Close")
  expect clock(tab) == "9:05 am" and tab.count(css(".vent .held")) == 0
}

test "muting is remembered" {
  tab = open_monday()
  expect tab.attribute("Mute", "aria-pressed") == "false"
  tab.press("m")
  tab.reload()
  tab.click("Begin Monday")
  expect tab.attribute("Mute", "aria-pressed") == "true"
}

fn tap_with_second_finger(tab: BrowserTab, button: Str) {
  tab.finger_down(button, 15.0, 15.0, finger: 2)
  tab.finger_up(finger: 2)
}

test "a second finger opens the park and pauses it, while the first holds a vent" {
  set_time_limit(120s)
  tab = open_phone([])
  tab.tap("Begin Monday")
  tab.finger_down("Hold Wren", 40.0, 20.0)
  tap_with_second_finger(tab, "Open the park")
  wait_until(tab, "9:30 am")
  tap_with_second_finger(tab, "Pause")
  wait(1s)
  expect clock(tab) == "9:30 am" and held_vents(tab) == ["Wren"]
  tab.finger_up()
  expect held_vents(tab) == []
  tab.tap("Resume")
  wait_until(tab, "9:40 am")
}
