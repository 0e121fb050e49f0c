import test_tabs { BrowserTab, css, role, wait }
import ../helpers { clock, held_vents, open_monday, open_page, saved_monday, wait_until }

with test_tabs

test "fast forward is three times as fast, until it's pressed again" {
  tab = open_monday()
  tab.press("p")
  wait_until(tab, "9:05 am")
  tab.press("f")
  wait(2s)
  expect clock(tab) == "9:29 am"
  tab.click("Fast forward")
  wait(2s)
  expect clock(tab) == "9:37 am"
}

test "starting over asks first, and then forgets the day and the hand" {
  tab = open_monday()
  tab.click("Hold Heron")
  tab.click("Open the park")
  wait_until(tab, "9:20 am")
  tab.click("Start the day over")
  wait(3s)
  tab.click("Cancel")
  expect clock(tab) == "9:20 am" and tab.is_visible("Release Heron")
  tab.press("r")
  tab.click("Start over")
  expect clock(tab) == "9:00 am"
    and tab.is_visible("Hold Heron")
    and tab.is_visible("Open the park")
  expect tab.texts(css(".ledger .total")) == ["8,100", "8,100"]
}

test "the help pauses the day, and ends a press that it interrupts" {
  tab = open_monday()
  tab.click("Open the park")
  wait_until(tab, "9:05 am")
  tab.key_down("a")
  tab.click("How to play")
  wait(3s)
  tab.key_up("a")
  tab.press("d")
  expect tab.is_visible(role(:dialog, "How to play"))
  tab.click("Close")
  expect clock(tab) == "9:05 am" and tab.count(css(".vent .held")) == 0
}

test "muting is remembered" {
  tab = open_monday()
  expect tab.attribute("Mute", "aria-pressed") == "false"
  tab.press("m")
  tab.reload()
  tab.click("Begin Monday")
  expect tab.attribute("Mute", "aria-pressed") == "true"
}

fn tap_with_second_finger(tab: BrowserTab, button: Str) {
  tab.finger_down(button, 15.0, 15.0, finger: 2)
  tab.finger_up(finger: 2)
}

test "a second finger opens the park and pauses it, while the first holds a vent" {
  set_time_limit(120s)
  tab = open_page(device: :phone)
  tab.tap("Begin Monday")
  tab.finger_down("Hold Wren", 40.0, 20.0)
  tap_with_second_finger(tab, "Open the park")
  wait_until(tab, "9:30 am")
  tap_with_second_finger(tab, "Pause")
  wait(1s)
  expect clock(tab) == "9:30 am" and held_vents(tab) == ["Wren"]
  tab.finger_up()
  expect held_vents(tab) == []
  tab.tap("Resume")
  wait_until(tab, "9:40 am")
}

// Monday at 9:20 am, with somewhere to go in both directions.
fn open_between_moves() -> BrowserTab {
  tab = open_page(device: :phone, stored: [
    ("day/unfinished", saved_monday([], minutes: 35)),
    ("muted", "false"),
  ])
  tab.tap("Continue Monday, 9:35 am")
  tab.press("b")
  tab
}

const top_buttons: List<Text> = [
  "Choose a day", "How to play", "Mute", "Start the day over", "Fast forward", "Go back",
  "Go forward", "Resume",
]

// What shows, and which switches are on, before and after the hold ends.
fn outcome(button: Str, is_by_fingers: Bool, vent: Str) -> List<Text> {
  tab = open_between_moves()
  expect tab.count(css(".play > header button")) == top_buttons.size
  if is_by_fingers { tab.finger_down(vent, 20.0, 20.0) } else { tab.key_down("a") }
  wait(500ms)
  if is_by_fingers { tap_with_second_finger(tab, button) } else { tab.click(button) }
  var seen: List<Text> = [tab.screen()]
  if is_by_fingers { tab.finger_up() } else { tab.key_up("a") }
  seen.push(tab.screen())
  for switch in ["Mute", "Fast forward"] {
    seen.push("{tab.count(css("[aria-label='{switch}'][aria-pressed='true']"))}")
  }

  tab.close()
  seen
}

test "each top button does for a second finger just what it does for a click while a key holds" {
  set_time_limit(120s)
  button = each(top_buttons)
  expected = outcome(button, false, "")
  for vent in ["Hold Heron", css("#scene")] { expect outcome(button, true, vent) == expected }
}

test "a tap counts once, whichever finger comes down or lifts first" {
  set_time_limit(120s)
  tab = open_between_moves()
  var is_on = false
  for (lands_first, lifts_first) in [(1, 1), (1, 2), (2, 1), (2, 2)] {
    for finger in [lands_first, 3 - lands_first] {
      tab.finger_down(if finger == 1 { css("#scene") } else { "Mute" }, 15.0, 15.0, finger: finger)
    }

    for finger in [lifts_first, 3 - lifts_first] { tab.finger_up(finger: finger) }
    is_on = not is_on
    expect tab.attribute("Mute", "aria-pressed") == "{is_on}"
  }

  tab.tap("Mute")
  expect tab.attribute("Mute", "aria-pressed") == "true"
}

test "a press does nothing if it slides off or is interrupted, or its button is disabled" {
  set_time_limit(120s)
  tab = open_between_moves()
  tab.press("n")
  tab.finger_down("Hold Heron", 20.0, 20.0)
  before = tab.screen()
  disabled = tab.bounding_box("Go forward").x - tab.bounding_box(css(".controls")).x
  tab.finger_down(css(".controls"), disabled + 15.0, 15.0, finger: 2)
  tab.finger_up(finger: 2)
  for path in [[60.0, 15.0], [60.0, 61.0]] {
    tab.finger_down("Go back", 15.0, 15.0, finger: 2)
    for y in path { tab.finger_move("Go back", 15.0, y, finger: 2) }
    tab.finger_up(finger: 2)
  }

  // This one ends on the next button along.
  tab.finger_down("Go back", 15.0, 15.0, finger: 2)
  tab.finger_move("Resume", 15.0, 15.0, finger: 2)
  tab.finger_up(finger: 2)
  expect tab.screen() == before
  tab.finger_down("Go back", 15.0, 15.0, finger: 2)
  tab.cancel_touch()
  tab.hover("Go back")
  tab.pointer_down()
  tab.hover(css(".clock"))
  tab.pointer_up()
  expect clock(tab) == "9:35 am"
}
