import test_tabs { BrowserTab, css, wait }
import ../helpers { has_mark, open_monday, scene_color, wait_until }

with test_tabs

fn first_visit(tab: BrowserTab) -> Text { tab.texts(css(".visit"))[0] }

// The bubble over the first party is dark, and turns gold.
fn bubble(tab: BrowserTab) -> Str {
  color = scene_color(tab, -89.0, -124.0)
  if color.r > 240 { "gold" } else if color.r < 70 and color.g < 60 { "dark" } else { "none" }
}

// Whether anything stands in front of the sand, at chest height on the left of the boardwalk.
fn has_party(tab: BrowserTab) -> Bool {
  sand = scene_color(tab, 80.0, -38.0)
  [-76.0, -65.0, -55.0, -44.0, -18.0].any(x => (scene_color(tab, x, -38.0).g - sand.g).abs() > 30)
}

test "a party is on the boardwalk only between its arrival and its departure" {
  tab = open_monday()
  tab.click("Open the park")
  wait_until(tab, "9:59 am")
  expect not has_party(tab)
  wait_until(tab, "10:03 am")
  expect has_party(tab)
  wait_until(tab, "10:51 am")
  expect not has_party(tab)
}

test "the height that's wished for is marked over its geyser" {
  tab = open_monday()
  wait(1s)
  marks = [-205.0, 205.0].map(x => has_mark(tab, x, 26))
  expect marks == [false, true] and not has_mark(tab, 205.0, 25)
}

test "the day's bookings are listed in order" {
  tab = open_monday()
  expect tab.texts(css(".wish")) == ["Wren at 26 m", "Both together", "One, then the other"]
  expect tab.texts(css(".party"))
    == ["The Okafor family, 10:00 am", "Pine Creek School, 11:40 am", "The Sketching Club, 1:40 pm"]
  expect tab.texts(css(".visit")) == ["Due in 1 h", "Due in 2 h 40 min", "Due in 4 h 40 min"]
}

test "a tall plume while the family is here grants its wish" {
  tab = open_monday()
  tab.click("Hold Wren")
  tab.click("Open the park")
  wait_until(tab, "9:59 am")
  expect bubble(tab) == "none"
  wait_until(tab, "10:10 am")
  expect first_visit(tab) == "Here for 40 min. Best so far: 0 m." and bubble(tab) == "dark"
  tab.click("Release Wren")
  wait_until(tab, "10:12 am")
  expect first_visit(tab) == "Granted at 10:10 am" and bubble(tab) == "gold"
  expect tab.is_visible("1 of 3 granted")
}

test "a tall plume before the family comes doesn't count" {
  tab = open_monday()
  tab.click("Hold Wren")
  tab.click("Open the park")
  wait_until(tab, "9:50 am")
  tab.click("Release Wren")
  wait_until(tab, "9:51 am")
  expect tab.texts(css(".wren .state")) == ["Erupting, 26 m"]
  wait_until(tab, "10:51 am")

  // That eruption had sunk to 16 m when they came.
  expect first_visit(tab)
    == "Left without their wish. Closest: Wren at 10:00 am, 16 m, which is 10 m short."
  expect bubble(tab) == "none" and tab.is_visible("0 of 3 granted")
}

test "the list says how close a party came from the moment that it leaves, and not after going back" {
  left = "Left without their wish. Closest: Wren at 10:25 am, 20 m, which is 6 m short."
  tab = open_monday()
  tab.click("Open the park")
  wait_until(tab, "10:49 am")
  expect first_visit(tab) == "Here for 1 min. Best so far: 20 m."
  wait_until(tab, "10:50 am")
  tab.click("Pause")
  expect first_visit(tab) == left
  tab.click("Go back")
  expect first_visit(tab) == "Here for 15 min. Best so far: 20 m."
  tab.click("Go forward")
  expect first_visit(tab) == left
}
