import test_tabs { BrowserTab, css, in_row, wait }
import ../helpers { clock, open_day, open_monday, saved_day, wait_until }
import ../rules/week { Weekday }

with test_tabs

test "doing what the ranger says grants the first wish" {
  tab = open_monday()
  expect tab.texts(css(".radio.urgent")) == [
    "Hold Wren shut. That builds height up to a point, after which it can fall, so watch the height that's shown.",
  ]
  tab.click("Hold Wren")
  expect tab.texts(css(".radio")) == ["Open the park when you're ready."]
  tab.click("Open the park")
  wait_until(tab, "9:59 am")
  expect tab.texts(css(".radio:not(.urgent)"))
    == ["Keep holding Wren until they're here and it's ready for 26 m."]
  wait_until(tab, "10:01 am")
  expect tab.texts(css(".radio.urgent")) == ["They're here, and it's ready. Release Wren now!"]
  tab.click("Release Wren")
  wait_until(tab, "10:03 am")
  expect tab.is_visible("1 of 3 granted")
  expect tab.texts(css(".radio")) == ["Nothing to do yet. Let the chambers fill and warm."]
}

test "a longer hold can go lower, and neither the radio nor How to play says otherwise" {
  set_time_limit(120s)
  tab = open_monday()
  lesson = tab.texts(css(".radio.urgent"))[0]
  tab.click("Hold Wren")
  tab.click("Open the park")
  wait_until(tab, "10:30 am")
  expect tab.texts(css(".wren .state")) == ["Ready for 35 m"]
  wait_until(tab, "12:00 pm")
  expect tab.texts(css(".wren .state")) == ["Ready for 31 m"]
  tab.click("How to play")
  for words in [lesson, tab.texts(css(".help"))[0]] {
    expect not words.contains("higher")
    expect words.contains(
      "builds height up to a point, after which it can fall, so watch the height that's shown"
    )
  }
}

test "the picture keeps its place when the longest lesson gives way to a short line" {
  tab = open_monday()
  for width in [360, 390, 500, 900, 1150, 1280] {
    tab.resize(width, 800)
    place = tab.bounding_box(css("#scene"))
    tab.press("d")
    expect tab.is_visible("Open the park when you're ready.")
    expect tab.bounding_box(css("#scene")) == place
    tab.press("d")
  }
}

test "Monday's outlook shows beside the coaching, until the park opens" {
  outlook = "Clear and still. Three small parties are booked, with time to spare between them."
  tab = open_monday()
  expect tab.is_visible(outlook) and tab.has_text(css(".radio.urgent"), "Hold Wren shut.")
  tab.click("Open the park")
  wait_until(tab, "9:02 am")
  expect not tab.is_visible(outlook) and tab.has_text(css(".radio.urgent"), "Hold Wren shut.")
}

test "every day shows its own outlook, once, before the park opens" {
  set_time_limit(120s)
  tab = open_monday()
  for weekday in Weekday.all {
    tab.click("Choose a day")
    tab.click(css(".{weekday.name}"))
    expect tab.count(css("p", text: weekday.plan().outlook)) == 1
    expect tab.is_visible(weekday.plan().outlook)
  }

  tab.click("Choose a day")
  tab.click(css(".season"))
  expect tab.has_text(css("main"), "Every wish today can be granted.")
}

// Moves the hand as the radio says, if it says to.
fn obey_radio(tab: BrowserTab) {
  words = tab.texts(css(".radio"))[0]
  for name in ["Heron", "Wren"] {
    if words.contains("Hold {name} shut") { tab.click("Hold {name}") }
    if words.contains("elease {name}") { tab.click("Release {name}") }
  }
}

test "following the ranger on another try at the Lindqvist twins grants their wish" {
  set_time_limit(120s)
  tuesday = saved_day(:weekday(:tuesday), [], 480)
  tab = open_day("See the evening", device: :phone, stored: [("day/tuesday", tuesday)])
  tab.click(in_row("The Lindqvist twins", "Try this visit again"))
  tab.click("Resume")
  while clock(tab) != "11:15 am" {
    obey_radio(tab)
    wait(250ms)
  }

  expect tab.texts(css(".wren .state"))[0].starts_with("Erupting")
  expect tab.texts(css(".radio:not(.urgent)")) == [
    "Wren is up, but it's too late for three minutes of both from this eruption. Keep holding Heron.",
  ]
  while clock(tab) != "11:35 am" {
    obey_radio(tab)
    wait(250ms)
  }

  expect tab.texts(css("aside .visit"))[1] == "Granted at 11:29 am"
}
