import test_tabs { BrowserTab, css, wait }
import ../draw/lettering { Lettering }
import ../helpers {
  HeardLettering, Label, chart_color, has_mark, open_day, open_monday, read_labels, scene_color,
  wait_until, wren_color,
}
import ../rules/geyser { Geyser }
import ../rules/helpers as rules
import ../rules/week { Weekday }

with test_tabs

const heron_x = -205.0
const wren_x = 205.0

// Only the column of an eruption is this bright.
fn has_column(tab: BrowserTab, x: F64, meters: Int) -> Bool {
  color = scene_color(tab, x, -34.0 - 7.4 * F64(meters))
  color.g > 215 and color.b > 230
}

test "a plume is drawn over the geyser that's erupting, as tall as the rules say" {
  tab = open_monday()
  tab.click("Open the park")
  wait_until(tab, "10:08 am")
  frame = rules.play(Weekday.monday.plan(), []).film[68 * 5]
  expect frame.heron >= 25 and frame.wren == 0
  expect has_column(tab, heron_x, frame.heron - 3) and not has_column(tab, heron_x, frame.heron + 3)
  expect not has_column(tab, wren_x, 15)
}

test "a chamber's water falls as it erupts" {
  tab = open_monday()
  tab.click("Open the park")
  wait_until(tab, "10:05 am")
  expect scene_color(tab, heron_x, 104.0).g > 200
  wait_until(tab, "10:22 am")
  expect scene_color(tab, heron_x, 104.0).g < 140
}

fn temperatures() -> List<Label> { read_labels().filter(label => label.0.ends_with("°")) }

// A label is 92 units to one side of its vent, and a meter is 7.4 units above -33.
fn heights() -> List<Label> { read_labels().filter(label => label.0.ends_with(" m")) }

test "each cave is lettered with its own name and temperature" with Lettering = HeardLettering {} {
  tab = open_day(css(".wednesday"))
  expect temperatures()
    == [("The Kettle 100°", 0, 266), ("Heron 106°", -205, 160), ("Wren 103°", 205, 146)]
  tab.click("Open the park")
  wait_until(tab, "8:30 am")
  tab.click("Pause")
  basin = rules.play(Weekday.wednesday.plan(), [], minutes: 30).basin
  waters = [basin.kettle, basin.chambers.heron.water, basin.chambers.wren.water]
  expect waters.map(water => water.temperature) == [99_510, 111_397, 109_562]
  expect temperatures().map(label => copy label.0) == ["The Kettle 99°", "Heron 111°", "Wren 109°"]
}

test "a straining geyser says how high it would go, and then goes that high" {
  tab = open_monday()
  tab.click("Hold Wren")
  tab.click("Open the park")
  wait_until(tab, "10:10 am")
  film = rules.play(Weekday.monday.plan(), [(Geyser.wren, 0, 70)], minutes: 80).film
  expect film.map(frame => frame.wren).max() == 32
  expect tab.texts(css(".wren .state")) == ["Ready for 32 m"]
  expect has_mark(tab, 205.0, 32)
  tab.click("Release Wren")
  wait_until(tab, "10:20 am")
  expect chart_color(tab, 71, -20.0) == wren_color and chart_color(tab, 71, -25.0) != wren_color
}

test "the promise is lettered only while a ready geyser is held"
    with Lettering = HeardLettering {} {
  set_time_limit(120s)
  tab = open_monday()
  tab.click("Hold Wren")
  expect heights() == [("wish 26 m", 297, -225)]
  tab.click("Open the park")
  wait_until(tab, "10:10 am")
  tab.click("Pause")
  expect heights() == [("wish 26 m", 297, -225), ("now 32 m", 113, -270)]
  tab.click("Release Wren")
  expect heights() == [("wish 26 m", 297, -225)]
  tab.click("Resume")
  wait_until(tab, "10:12 am")
  tab.click("Pause")
  expect heights().is_empty()
}

test "Heron's promise is lettered over Heron, as it's shown on its panel"
    with Lettering = HeardLettering {} {
  set_time_limit(120s)
  tab = open_day(css(".tuesday"))
  tab.click("Hold Heron")
  expect heights() == [("wish 40 m", -297, -329)]
  tab.click("Open the park")
  wait_until(tab, "11:40 am")
  tab.click("Pause")
  expect heights() == [("now 43 m", -113, -351)]
  expect tab.texts(css(".heron .state")) == ["Ready for 43 m"]
}

// The other tests of lettering only hear it. Nothing but letters is this pale on a cave's label.
test "lettering is really painted" {
  tab = open_monday()
  wait(1s)
  expect List.filled_by(80, i => F64(i) - 40.0).any(x => scene_color(tab, x, 267.0).r > 180)
}
