import test_tabs { BrowserTab }
import ../helpers { open_monday, scene_color, wait_until }
import ../rules/helpers as rules
import ../rules/week { Weekday }

with test_tabs

const heron_x = -205.0
const wren_x = 205.0

// Only the column of an eruption is this bright.
fn has_column(tab: BrowserTab, x: F64, meters: Int) -> Bool {
  color = scene_color(tab, x, -34.0 - 7.4 * F64(meters))
  color.g > 215 and color.b > 230
}

test "a plume is drawn over the geyser that's erupting, as tall as the rules say" {
  tab = open_monday()
  tab.click("Open the park")
  wait_until(tab, "10:08 am")
  frame = rules.play(Weekday.monday.plan(), []).film[68 * 5]
  expect frame.heron >= 25 and frame.wren == 0
  expect has_column(tab, heron_x, frame.heron - 3) and not has_column(tab, heron_x, frame.heron + 3)
  expect not has_column(tab, wren_x, 15)
}

test "a chamber's water falls as it erupts" {
  tab = open_monday()
  tab.click("Open the park")
  wait_until(tab, "10:05 am")
  expect scene_color(tab, heron_x, 104.0).g > 200
  wait_until(tab, "10:22 am")
  expect scene_color(tab, heron_x, 104.0).g < 140
}
