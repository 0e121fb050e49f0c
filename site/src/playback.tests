import test_tabs { BrowserTab, css, in_row, wait }
import ./helpers {
  clock, finish_day, granted_at, held_vents, open_monday, open_monday_evening, open_monday_morning,
  press_chart, totals, wait_until,
}

with test_tabs

// The barrels that Heron and Wren have erupted.
fn erupted(tab: BrowserTab) -> List<Text> { tab.texts(css(".ledger dd"))[5..7] }

test "going back undoes a wish, and going forward grants it again" {
  tab = open_monday_morning()
  expect tab.is_visible("1 of 3 granted") and totals(tab) == ["13,650", "13,650"]
  tab.click("Go back")
  wait(2s)
  expect clock(tab) == "10:05 am" and tab.is_visible("Resume")
  expect held_vents(tab) == ["Wren"] and tab.texts(css(".wren .state")) == ["Ready for 31 m"]
  expect tab.is_visible("0 of 3 granted") and totals(tab) == ["12,750", "12,750"]
  expect erupted(tab) == ["1,182", "0"]
  tab.click("Go forward")
  expect clock(tab) == "10:20 am" and held_vents(tab) == []
  expect tab.texts(css("aside .visit"))[0] == "Granted at 10:12 am" and erupted(tab)[1] == "1,188"
  expect tab.is_disabled("Go forward") and tab.is_enabled("Go back")
  press_chart(tab, "2:00 pm")
  expect clock(tab) == "10:20 am"
}

test "all that the screen says is as it was at that moment" {
  tab = open_monday()
  tab.click("Hold Wren")
  tab.click("Open the park")
  wait_until(tab, "10:05 am")
  earlier = tab.texts(css("main"))
  wait_until(tab, "10:12 am")
  tab.click("Release Wren")
  wait_until(tab, "10:20 am")
  expect tab.texts(css("main")) != earlier
  tab.press("b")
  wait(2s)
  expect tab.texts(css("main")) == earlier
}

test "the clock stops at opening and at the furthest moment, and moving the hand forgets nothing" {
  tab = open_monday()
  expect tab.is_disabled("Go back") and tab.is_disabled("Go forward")
  tab.click("Hold Heron")
  tab.click("Open the park")
  wait_until(tab, "9:20 am")
  tab.click("Go back")
  tab.click("Go back")
  expect clock(tab) == "9:00 am" and held_vents(tab) == [] and tab.is_disabled("Go back")
  tab.press("d")
  tab.press("n")
  expect clock(tab) == "9:15 am" and held_vents(tab) == ["Heron"]
  tab.press("n")
  expect clock(tab) == "9:20 am" and tab.is_disabled("Go forward")
}

test "a key with nowhere to go neither pauses the day nor moves the hand" {
  tab = open_monday()
  tab.press("a")
  tab.press("b")
  expect held_vents(tab) == ["Heron"]
  tab.click("Open the park")
  wait_until(tab, "9:05 am")
  tab.press("n")
  expect tab.is_visible("Pause")
}

test "after a move the hand stays as if tapped, even when a key that was down comes up" {
  tab = open_monday()
  tab.click("Open the park")
  tab.key_down("a")
  wait_until(tab, "9:20 am")
  tab.click("Go back")
  tab.key_up("a")
  expect held_vents(tab) == ["Heron"]
  tab.press("a")
  expect held_vents(tab) == []
}

test "resuming forgets the later part at once" {
  tab = open_monday_morning()
  tab.click("Go back")
  tab.click("Resume")
  tab.click("Pause")
  expect clock(tab) == "10:05 am" and tab.is_disabled("Go forward")
}

test "starting over asks even at opening, if there's a later part to lose" {
  tab = open_monday_morning()
  for _ in 0..6 { tab.press("b") }
  tab.press("r")
  tab.click("Cancel")
  expect clock(tab) == "9:00 am" and tab.is_enabled("Go forward")
  tab.press("r")
  tab.click("Start over")
  expect tab.is_disabled("Go forward")
}

// Goes back on the eruption of 10:12 am, and releases Wren after the Okafors have left.
fn release_too_late(tab: BrowserTab) {
  tab.click("Go back")
  tab.click("Resume")
  wait_until(tab, "10:55 am")
  tab.click("Release Wren")
  finish_day(tab)
}

test "an eruption that was undone leaves no trace, and the visit that it cost can be tried again" {
  set_time_limit(4m)
  tab = open_monday_morning()
  release_too_late(tab)
  expect tab.is_visible("Monday: 0 of 3 wishes granted")
  expect tab.has_text(css(".log"), "9 eruptions threw 15,970 barrels")
  expect tab.texts(css(".eruptions tbody tr", showing: "Wren"))[0].starts_with("Wren 10:55 am 35 m")
  expect not tab.screen().contains("10:12") and tab.count("Try this visit again") == 3

  tab.click(in_row("The Okafor family", "Try this visit again"))
  expect clock(tab) == "9:00 am" and held_vents(tab) == [] and tab.is_disabled("Go back")
  press_chart(tab, "10:12 am")
  tab.click("Release Wren")
  tab.click("Resume")
  finish_day(tab)
  expect tab.is_visible("Monday: 3 of 3 wishes granted")
  expect granted_at(tab) == ["10:12 am.", "12:35 pm.", "2:27 pm."]
  expect tab.has_text(css(".log"), "9 eruptions threw 14,760 barrels")
  expect tab.count("Try this visit again") == 0
}

test "the evening's chart goes back into the day, and going forward shows the same evening" {
  set_time_limit(120s)
  tab = open_monday_evening()
  evening = tab.screen()
  press_chart(tab, "3:02 pm")
  expect tab.screen() == evening
  press_chart(tab, "2:40 pm")
  expect clock(tab) == "2:40 pm" and tab.attribute("Fast forward", "aria-pressed") == "false"
  tab.click("Go forward")
  expect clock(tab) == "2:55 pm"
  tab.click("Go forward")
  expect tab.screen() == evening
}
