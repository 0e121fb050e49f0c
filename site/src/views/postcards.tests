import test_tabs { BrowserTab, css, wait }
import ../helpers { finish_day, open_monday, wait_until }

with test_tabs

// Whether there's white water along a line on a postcard, measured in shares of its size.
fn has_plume(tab: BrowserTab, card: Int, down: F64, from: F64, to: F64) -> Bool {
  target = css("#postcard-{card}")
  box = tab.bounding_box(target)
  List.filled_by(12, i => from + (to - from) * F64(i) / 11.0).any(share => {
    color = tab.color_at(target, box.width * share, box.height * down)
    color.r > 245 and color.g > 245 and color.b > 245
  })
}

test "each party's postcard shows and tells what it saw, and can be saved" {
  set_time_limit(120s)
  tab = open_monday()
  tab.click("Hold Wren")
  tab.click("Open the park")
  wait_until(tab, "10:15 am")
  tab.click("Release Wren")
  wait_until(tab, "10:40 am")

  // Heron stays shut for the rest of the day, so that the later parties see only Wren.
  tab.click("Hold Heron")
  finish_day(tab)
  expect tab.texts(css(".stamp")) == ["Granted", "Missed", "Missed"]
  expect tab.texts(css(".sender b"))
    == ["The Okafor family", "Pine Creek School", "The Sketching Club"]
  expect tab.texts(css(".message"))[0]
    == "Wren went up 33 meters! Soaked to the skin and never happier."
  expect not tab.texts(css(".message"))[1].contains("Heron")
  expect tab.name_of(css("#postcard-0")) == "The basin at 10:15 am"
  expect has_plume(tab, 0, 0.35, 0.62, 0.75) and not has_plume(tab, 0, 0.5, 0.05, 0.35)

  // The school saw Wren at only 20 m.
  expect has_plume(tab, 1, 0.55, 0.62, 0.75) and not has_plume(tab, 1, 0.35, 0.62, 0.75)

  tab.click("Save the postcard from The Okafor family")
  expect test_tabs.becomes_true(5s, () => not tab.downloads().is_empty())
  saved = tab.downloads()[0]
  expect saved.name == "Monday - The Okafor family.png" and saved.body[1..4] == "PNG".bytes
}
