import test_tabs { BrowserTab, css, wait }
import ../draw/lettering { Lettering }
import ../helpers { HeardLettering, finish_day, open_monday, open_monday_evening, wait_until }

with test_tabs

// Whether there's white water along a line on a postcard, measured in shares of its size.
fn has_plume(tab: BrowserTab, card: Int, down: F64, from: F64, to: F64) -> Bool {
  target = css("#postcard-{card}")
  box = tab.bounding_box(target)
  List.filled_by(12, i => from + (to - from) * F64(i) / 11.0).any(share => {
    color = tab.color_at(target, box.width * share, box.height * down)
    color.r > 245 and color.g > 245 and color.b > 245
  })
}

test "each party's postcard shows and tells what it saw, and can be saved" {
  set_time_limit(120s)
  tab = open_monday()
  tab.click("Hold Wren")
  tab.click("Open the park")
  wait_until(tab, "10:15 am")
  tab.click("Release Wren")
  wait_until(tab, "10:40 am")

  // Heron stays shut for the rest of the day, so that the later parties see only Wren.
  tab.click("Hold Heron")
  finish_day(tab)
  expect tab.texts(css(".stamp")) == ["Granted", "Missed", "Missed"]
  expect tab.texts(css(".sender b"))
    == ["The Okafor family", "Pine Creek School", "The Sketching Club"]
  expect tab.texts(css(".message"))[0]
    == "Wren went up 33 meters! Soaked to the skin and never happier."
  expect not tab.texts(css(".message"))[1].contains("Heron")
  expect tab.name_of(css("#postcard-0")) == "The basin at 10:15 am"
  expect has_plume(tab, 0, 0.35, 0.62, 0.75) and not has_plume(tab, 0, 0.5, 0.05, 0.35)

  // The school saw Wren at only 20 m.
  expect has_plume(tab, 1, 0.55, 0.62, 0.75) and not has_plume(tab, 1, 0.35, 0.62, 0.75)

  tab.click("Save the postcard from The Okafor family")
  expect test_tabs.becomes_true(5s, () => not tab.downloads().is_empty())
  saved = tab.downloads()[0]
  expect saved.name == "Monday - The Okafor family.png" and saved.body[1..4] == "PNG".bytes
}

// In this day, Wren peaks at 10:15, and both are up from 12:32. Wren is playing alone when the
// Sketching Club arrives at 1:40, and Heron takes its turn at 2:06.
test "each photograph is lettered with its time, and a pair is in order"
    with Lettering = HeardLettering {} {
  set_time_limit(4m)
  tab = open_monday()
  tab.click("Hold Wren")
  tab.click("Open the park")
  for (time, button) in [
    ("10:15 am", "Release Wren"), ("11:35 am", "Hold Heron"), ("11:45 am", "Release Heron"),
  ] {
    wait_until(tab, time)
    tab.click(button)
  }

  finish_day(tab)
  expect tab.texts(css(".stamp")) == ["Granted", "Granted", "Granted"]
  times =
    Lettering.write.calls.map(call => "{call.args.words}").filter(words => words.contains(":"))
  expect times == ["10:15 am", "12:32 pm", "1:40 pm", "2:06 pm"]
  expect tab.name_of(css("#postcard-2")) == "The basin at 1:40 pm and 2:06 pm"

  // Wren stands at 14 m in the left picture, and Heron at 31 m in the right.
  expect has_plume(tab, 2, 0.7, 0.36, 0.44) and not has_plume(tab, 2, 0.52, 0.36, 0.44)
  expect has_plume(tab, 2, 0.52, 0.56, 0.63)
}

// In a picture of Wren alone, Heron's vent is at the left edge. Steam pales the sand behind it.
fn has_wisp_over_heron(tab: BrowserTab, card: Int) -> Bool {
  target = css("#postcard-{card}")
  box = tab.bounding_box(target)
  over_vent = tab.color_at(target, box.width * 0.05, box.height * 0.76)
  sand = tab.color_at(target, box.width * 0.12, box.height * 0.76)
  over_vent.b > sand.b + 25
}

test "a postcard shows steam over an open vent, and none over one that was held" {
  set_time_limit(4m)
  tab = open_monday()
  tab.click("Open the park")
  wait_until(tab, "12:45 pm")
  tab.click("Hold Heron")
  finish_day(tab)
  expect tab.has_text(css(".log"), "Not a wisp from Heron for 2 h 15 min.")
  expect [1, 2].map(card => has_wisp_over_heron(tab, card)) == [true, false]
}

// A photograph on a card of 900 by 640. The ground at the scene's `middle` is at `across`, 562
// down.
data Photograph { card: Int, across: F64, middle: F64, scale: F64 }

// Whether a bus's window shows in a part of the scene, which is 40 units high from `top`.
fn has_bus(tab: BrowserTab, photograph: Photograph, from: Int, to: Int, top: Int) -> Bool {
  target = css("#postcard-{photograph.card}")
  box = tab.bounding_box(target)
  for y in top..top + 40 by 4 {
    for x in from..to by 5 {
      across = photograph.across + (F64(x) - photograph.middle) * photograph.scale
      down = 562.0 + F64(y) * photograph.scale
      color = tab.color_at(target, box.width * across / 900.0, box.height * down / 640.0)
      if (color.r, color.g, color.b) == (0xcf, 0xe9, 0xef) { return true }
    }
  }

  false
}

test "on a postcard, a party's bus is in the picture, and not on its heads" {
  set_time_limit(4m)
  tab = open_monday_evening()
  family = Photograph { card: 0, across: 450.0, middle: 77.5, scale: 1.44 }
  school = Photograph { card: 1, across: 450.0, middle: 0.0, scale: 1.44 }
  club_first = Photograph { card: 2, across: 230.5, middle: -77.5, scale: 1.03 }
  club_second = Photograph { card: 2, across: 669.5, middle: 77.5, scale: 1.03 }
  for (photograph, party_x) in [
    (family, -60),
    (school, 60),
    (club_first, -60),
    (club_second, -60),
  ] {
    expect not has_bus(tab, photograph, party_x - 55, party_x + 55, -100)
  }

  // The family's bus is seen through the last of Heron's steam, which changes its colors.
  expect has_bus(tab, school, 0, 190, -110) and has_bus(tab, club_first, -190, 0, -110)
}
