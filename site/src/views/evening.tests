import test_tabs { BrowserTab, css, wait }
import ../helpers { clock, finish_day, open_day, open_monday, open_monday_evening, wait_until }

with test_tabs

fn column(tab: BrowserTab, number: Int) -> List<Text> {
  tab.texts(css(".eruptions tbody :is(td, th):nth-child({number})"))
}

test "a day left alone ends with its log and its eruptions, and can be played again" {
  set_time_limit(120s)
  tab = open_monday()
  tab.click("Open the park")
  finish_day(tab)
  expect tab.texts(css("h1")) == ["The mountain kept its secrets"]
  expect tab.is_visible("Monday: 0 of 3 wishes granted")
  expect tab.texts(css(".log time"))
    == ["9:00 am", "10:00 am", "10:06 am", "11:40 am", "1:40 pm", "3:00 pm"]
  expect tab.is_visible(
    "Pine Creek School came for both together. Saw only Wren at 20 m. They weren't up together."
  )

  // The first three start at the ticks 194, 328 and 426, and last 69, 87 and 72, at five a minute.
  expect column(tab, 2)[..3] == ["9:38 am", "10:05 am", "10:25 am"]
  expect column(tab, 1).size == 11 and column(tab, 1)[..3] == ["Wren", "Heron", "Wren"]
  expect column(tab, 3)[..3] == ["20 m", "31 m", "20 m"]
  expect column(tab, 4)[..3] == ["13 min", "17 min", "14 min"]
  expect column(tab, 5)[..3] == ["Nobody", "The Okafor family", "The Okafor family"]

  tab.press("a")
  tab.press("r")
  tab.click("Play it again")
  wait(2s)
  expect clock(tab) == "9:00 am"
    and tab.is_visible("Open the park")
    and tab.is_visible("Hold Heron")
}

test "an eruption that's cut off short of three minutes isn't said to have lasted three" {
  set_time_limit(120s)
  tab = open_monday()
  tab.click("Open the park")
  wait_until(tab, "9:41 am")

  // Wren began at the tick 194, and this is 205.
  tab.click("Hold Wren")
  finish_day(tab)
  expect column(tab, 2)[0] == "9:38 am" and column(tab, 4)[0] == "2 min"
}

test "the table of eruptions has a heading, and room beside its words" {
  set_time_limit(120s)
  tab = open_monday_evening()
  expect tab.texts(css(".eruptions tbody tr")) == [
    "Heron 9:55 am 31 m 17 min The Okafor family",
    "Wren 10:12 am 32 m 26 min The Okafor family",
    "Heron 10:58 am 31 m 17 min Nobody",
    "Wren 11:39 am 20 m 13 min Pine Creek School",
    "Wren 12:28 pm 20 m 13 min Pine Creek School",
    "Heron 12:32 pm 31 m 17 min Pine Creek School",
    "Wren 1:27 pm 20 m 13 min The Sketching Club",
    "Heron 2:05 pm 31 m 17 min The Sketching Club",
    "Wren 2:24 pm 20 m 14 min The Sketching Club",
  ]
  expect tab.texts(css(".panel h2")) == ["Today's eruptions"]
  edge = tab.bounding_boxes(css(".eruptions th"))[0].x
  expect tab.bounding_box(css(".eruptions th span", text: "Geyser")).x >= edge + 8.0
}

test "in any window, each of the evening's papers has a heading, and the table fits its panel" {
  set_time_limit(120s)
  tab = open_monday_evening()
  for width in [1280, 1100, 1000, 940, 780, 700, 390, 360] {
    tab.resize(width, 800)
    expect tab.texts(css(":is(.papers, .column) > :not(.column, :has(h2, h3))")) == []
    expect not tab.overflows_horizontally(css(".eruptions"))
    panel = tab.bounding_box(css(".panel"))
    for box in tab.bounding_boxes(css(".panel :is(h2, td)")) {
      expect panel.x + 8.0 <= box.x <= panel.x + panel.width - box.width - 8.0
    }
  }
}

// A test can't see where a line of plain text ends, but it can see that an element is on one line.
test "no line of the log begins with am or pm" {
  set_time_limit(120s)
  tab = open_monday_evening()
  expect tab.texts(css(".log time + span *")).filter(words => words.ends_with("m."))
    == ["26 m.", "10:12 am.", "32 m.", "12:35 pm.", "2:27 pm."]
  expect tab.bounding_boxes(css(".log time + span *")).all(box => box.height < 25.0)
}

// Plays a day to its evening, with a vent held from opening, and each button pressed at its time.
fn play_through(day: Str, held: Str? = none, moves: [(Str, Str)] = []) -> BrowserTab {
  tab = open_day(css(".{day}"))
  if held is some(name) { tab.click("Hold {name}") }
  tab.click("Open the park")
  for (time, button) in moves {
    wait_until(tab, time)
    tab.click(button)
  }

  finish_day(tab)
  tab
}

test "README.md's first day grants every wish, and everyone goes home happy" {
  set_time_limit(120s)
  tab = open_monday_evening()
  expect tab.is_visible("Monday: 3 of 3 wishes granted")
  expect tab.texts(css("h1")) == ["Everyone went home happy"]
}

test "a day with under half of its wishes had its moments" {
  set_time_limit(120s)
  tab = play_through("monday", held: "Wren", moves: [
    ("10:15 am", "Release Wren"), ("10:40 am", "Hold Heron"),
  ])
  expect tab.is_visible("Monday: 1 of 3 wishes granted")
  expect tab.texts(css("h1")) == ["A day with its moments"]
}

test "a day with just half of its wishes was a good one" {
  set_time_limit(120s)
  tab = play_through("tuesday", held: "Heron", moves: [("9:40 am", "Release Heron")])
  expect tab.is_visible("Tuesday: 2 of 4 wishes granted")
  expect tab.texts(css("h1")) == ["A good day in the basin"]
}

test "the log says when only the ranger saw the day's tallest plume" {
  set_time_limit(120s)
  tab = play_through("friday")
  expect tab.texts(css(".log li", showing: "Tallest"))
    == ["12:05 pm Tallest of the day: Heron, 31 m. Only I saw it."]
}

fn handprints_after_holding_heron(until: Str) -> List<Text> {
  tab = play_through("monday", held: "Heron", moves: [(until, "Release Heron")])
  expect tab.is_visible(css(".log"))
  entries = tab.texts(css(".log li", showing: "handprint"))
  tab.close()
  entries
}

test "a hold leaves a handprint in the log from 20 minutes on" {
  set_time_limit(4m)
  expect handprints_after_holding_heron("9:19 am") == []
  expect handprints_after_holding_heron("9:20 am")
    == ["9:00 am Not a wisp from Heron for 20 min. Found a handprint on the cone."]
}
