import test_tabs { BrowserTab, css }
import ../draw/lettering { Lettering }
import ../helpers {
  HeardLettering, finish_day, open_day, open_monday, open_monday_evening, open_page, press_chart,
  saved_monday, see_the_evening, wait_until,
}

with test_tabs

// Whether there's white water along a line on a postcard, measured in shares of its size.
fn has_plume(tab: BrowserTab, card: Int, down: F64, from: F64, to: F64) -> Bool {
  target = css("#postcard-{card}")
  box = tab.bounding_box(target)
  List.filled_by(12, i => from + (to - from) * F64(i) / 11.0).any(share => {
    color = tab.color_at(target, box.width * share, box.height * down)
    color.r > 245 and color.g > 245 and color.b > 245
  })
}

test "each party's postcard shows and tells what it saw, and can be saved" {
  set_time_limit(120s)
  tab = open_monday()
  tab.click("Hold Wren")
  tab.click("Open the park")
  wait_until(tab, "10:15 am")
  tab.click("Release Wren")
  wait_until(tab, "10:40 am")

  // Heron stays shut for the rest of the day, so that the later parties see only Wren.
  tab.click("Hold Heron")
  finish_day(tab)
  expect tab.texts(css(".stamp")) == ["Granted", "Missed", "Missed"]
  expect tab.texts(css(".sender b"))
    == ["The Okafor family", "Pine Creek School", "The Sketching Club"]
  expect tab.texts(css(".message"))[0]
    == "Wren went up 33 meters! Soaked to the skin and never happier."
  expect not tab.texts(css(".message"))[1].contains("Heron")
  expect tab.name_of(css("#postcard-0")) == "The basin at 10:15 am"
  expect has_plume(tab, 0, 0.35, 0.62, 0.75) and not has_plume(tab, 0, 0.5, 0.05, 0.35)

  // The school saw Wren at only 20 m.
  expect has_plume(tab, 1, 0.55, 0.62, 0.75) and not has_plume(tab, 1, 0.35, 0.62, 0.75)

  tab.click("Save the postcard from The Okafor family")
  expect test_tabs.becomes_true(5s, () => not tab.downloads().is_empty())
  saved = tab.downloads()[0]
  expect saved.name == "Monday - The Okafor family.png" and saved.body[1..4] == "PNG".bytes
}

// In this day, Wren peaks at 10:15, and both are up from 12:32. Wren is playing alone when the
// Sketching Club arrives at 1:40, and Heron takes its turn at 2:06.
test "each photograph is lettered with its time, and a pair is in order"
    with Lettering = HeardLettering {} {
  set_time_limit(4m)
  tab = open_monday()
  tab.click("Hold Wren")
  tab.click("Open the park")
  for (time, button) in [
    ("10:15 am", "Release Wren"), ("11:35 am", "Hold Heron"), ("11:45 am", "Release Heron"),
  ] {
    wait_until(tab, time)
    tab.click(button)
  }

  finish_day(tab)
  expect tab.texts(css(".stamp")) == ["Granted", "Granted", "Granted"]
  times =
    Lettering.write.calls.map(call => "{call.args.words}").filter(words => words.contains(":"))
  expect times == ["10:15 am", "12:32 pm", "1:40 pm", "2:06 pm"]
  expect tab.name_of(css("#postcard-2")) == "The basin at 1:40 pm and 2:06 pm"

  // Wren stands at 14 m in the left picture, and Heron at 31 m in the right.
  expect has_plume(tab, 2, 0.7, 0.36, 0.44) and not has_plume(tab, 2, 0.52, 0.36, 0.44)
  expect has_plume(tab, 2, 0.52, 0.56, 0.63)
}

// In a picture of Wren alone, Heron's vent is at the left edge. Steam pales the sand behind it.
fn has_wisp_over_heron(tab: BrowserTab, card: Int) -> Bool {
  target = css("#postcard-{card}")
  box = tab.bounding_box(target)
  over_vent = tab.color_at(target, box.width * 0.05, box.height * 0.76)
  sand = tab.color_at(target, box.width * 0.12, box.height * 0.76)
  over_vent.b > sand.b + 25
}

test "a postcard shows steam over an open vent, and none over one that was held" {
  set_time_limit(4m)
  tab = open_monday()
  tab.click("Open the park")
  wait_until(tab, "12:45 pm")
  tab.click("Hold Heron")
  finish_day(tab)
  expect tab.has_text(css(".log"), "Not a wisp from Heron for 2 h 15 min.")
  expect [1, 2].map(card => has_wisp_over_heron(tab, card)) == [true, false]
}

// A photograph on a card of 900 by 640. The ground at the scene's `middle` is at `across`, 562
// down.
data Photograph { card: Int, across: F64, middle: F64, scale: F64 }

// Whether a bus's window shows in a part of the scene, which is 40 units high from `top`.
fn has_bus(tab: BrowserTab, photograph: Photograph, from: Int, to: Int, top: Int) -> Bool {
  target = css("#postcard-{photograph.card}")
  box = tab.bounding_box(target)
  for y in top..top + 40 by 4 {
    for x in from..to by 5 {
      across = photograph.across + (F64(x) - photograph.middle) * photograph.scale
      down = 562.0 + F64(y) * photograph.scale
      color = tab.color_at(target, box.width * across / 900.0, box.height * down / 640.0)
      if (color.r, color.g, color.b) == (0xcf, 0xe9, 0xef) { return true }
    }
  }

  false
}

test "on a postcard, a party's bus is in the picture, and not on its heads" {
  set_time_limit(4m)
  tab = open_monday_evening()
  family = Photograph { card: 0, across: 450.0, middle: 77.5, scale: 1.44 }
  school = Photograph { card: 1, across: 450.0, middle: 0.0, scale: 1.44 }
  club_first = Photograph { card: 2, across: 230.5, middle: -77.5, scale: 1.03 }
  club_second = Photograph { card: 2, across: 669.5, middle: 77.5, scale: 1.03 }
  for (photograph, party_x) in [
    (family, -60),
    (school, 60),
    (club_first, -60),
    (club_second, -60),
  ] {
    expect not has_bus(tab, photograph, party_x - 55, party_x + 55, -100)
  }

  // The family's bus is seen through the last of Heron's steam, which changes its colors.
  expect has_bus(tab, school, 0, 190, -110) and has_bus(tab, club_first, -190, 0, -110)
}

// Each postcard's line about how close its wish came, which is empty if it has none.
fn closest(tab: BrowserTab) -> List<Text> {
  List.filled_by(tab.count(css(".postcard")), card => {
    tab.texts(css(".postcard:nth-child({card + 1}) .closest")).join("")
  })
}

fn log_of_visits(tab: BrowserTab) -> List<Text> {
  tab.texts(css(".log time + span")).filter(words => words.contains(" came for "))
}

test "a missed wish has the same line on its postcard, in the log and in the list, and it fits a phone" {
  set_time_limit(120s)
  lines: List<Text> = [
    "Closest: Wren at 10:25 am, 20 m, which is 6 m short.",
    "They weren't up together.",
    "They overlapped at 2:17 pm, between their turns.",
  ]
  tab = open_monday()
  tab.click("Open the park")
  finish_day(tab)
  expect closest(tab) == lines
  expect log_of_visits(tab)[0]
    == "The Okafor family came for Wren at 26 m. Saw only Heron at 31 m and Wren at 20 m. {lines[0]}"
  for party, entry in log_of_visits(tab) { expect entry.ends_with(" m. {lines[party]}") }

  tab.resize(390, 750)
  expect not tab.overflows_horizontally(css("html"))
  expect tab.texts(css(".closest .figure")) == ["10:25 am,", "20 m,", "6 m", "2:17 pm,"]
  for card in 1..=3 {
    [back, words, line, sender] = [".back", ".message", ".closest", ".sender"].map(part => {
      tab.bounding_box(css(".postcard:nth-child({card}) {part}"))
    }) else panic("there are four parts")

    expect words.y + words.height <= line.y and line.y + line.height <= sender.y
    expect 0.0 <= back.x <= line.x + 2.0 and line.x + line.width <= back.x + back.width <= 390.0
    expect not tab.overflows_horizontally(css(".postcard:nth-child({card}) .closest"))
  }

  tab.resize(1280, 800)
  press_chart(tab, "2:50 pm")
  expect tab.texts(css("aside .visit")) == lines.map(line => "Left without their wish. {line}")
}

test "the line is the same after a reload" {
  set_time_limit(120s)
  tab = open_monday()
  tab.click("Open the park")
  for (time, button) in [
    ("10:40 am", "Hold Heron"), ("11:43 am", "Release Heron"), ("11:45 am", "Hold Wren"),
    ("12:40 pm", "Release Wren"),
  ] {
    wait_until(tab, time)
    tab.click(button)
  }

  finish_day(tab)
  lines = closest(tab)
  expect lines[1] == "Closest: both at 11:43 am, for 2 min."
  tab.reload()
  see_the_evening(tab, "Monday")
  expect closest(tab) == lines
}

test "an evening that's already kept gets its lines, and a granted wish has none" {
  kept = saved_monday([(:wren, 80, 115)])
  tab = open_page(stored: [("records", `{"best":{"monday":2}}`), ("day/monday", kept)])
  see_the_evening(tab, "Monday")
  expect tab.texts(css(".stamp")) == ["Missed", "Granted", "Granted"]
  expect closest(tab) == ["Wren didn't play.", "", ""] and tab.count(css(".closest")) == 1
  expect log_of_visits(tab) == [
    "The Okafor family came for Wren at 26 m. Saw only Heron at 31 m. Wren didn't play.",
    "Pine Creek School came for both together. Got it at 12:37 pm.",
    "The Sketching Club came for one and then the other. Got it at 2:05 pm.",
  ]
  expect tab.stored(:local, "day/monday") == kept
  expect tab.stored(:local, "records") == `{"best":{"monday":2}}`
}

test "a party that saw no plume has no line" {
  set_time_limit(120s)
  tab = open_day(css(".friday"))
  tab.click("Open the park")
  wait_until(tab, "12:50 pm")
  tab.click("Hold Wren")
  wait_until(tab, "1:20 pm")
  expect tab.texts(css("aside .visit"))[1] == "Left, and saw nothing"
  finish_day(tab)
  expect closest(tab)[1] == ""
  expect log_of_visits(tab)[1] == "The Garcia reunion came for both together. Not a drop in 40 min."
}
