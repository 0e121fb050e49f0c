// What the chart shows.
import test_tabs { BrowserTab, TestColor, css, wait }
import ../helpers {
  HeardLettering, chart, chart_color, open_day, open_monday, press_chart, read_labels, wait_until,
  wren_color, x_of_minute,
}
import ./lettering { Lettering }

with test_tabs

const heron_color = TestColor { r: 0x7f, g: 0xd4, b: 0xf0, a: 255 }
const hand_color = TestColor { r: 0x8f, g: 0x9d, b: 0xe0, a: 255 }
const blank = TestColor { r: 0x21, g: 0x1a, b: 0x27, a: 255 }

test "eruptions and holds are charted at their times, on their own sides of the line" {
  tab = open_monday()
  tab.click("Open the park")
  wait_until(tab, "10:25 am")
  tab.click("Hold Heron")
  wait_until(tab, "10:40 am")

  // Wren played from 9:38 to 9:52, and Heron from 10:05 to 10:23.
  expect chart_color(tab, 43, -6.0) == wren_color and chart_color(tab, 43, 6.0) == blank
  expect chart_color(tab, 70, 12.0) == heron_color and chart_color(tab, 30, -6.0) == blank
  expect chart_color(tab, 92, 3.0) == hand_color and chart_color(tab, 92, -3.0) != hand_color
}

test "a visit is shaded from its arrival to its departure" {
  tab = open_monday()
  wait(1s)
  expect [158, 162, 218, 222].map(minute => chart_color(tab, minute, 30.0) == blank)
    == [true, false, false, true]
}

test "the forecast follows the hand, even before the park opens" {
  tab = open_monday()
  wait(1s)
  expect chart_color(tab, 52, -5.0).r > 70
  tab.click("Hold Wren")
  wait(1s)
  expect chart_color(tab, 52, -5.0) == blank
}

test "the forecast is still charted in the afternoon" {
  set_time_limit(120s)
  tab = open_monday()
  tab.click("Open the park")
  wait_until(tab, "12:20 pm")

  // No visit is shaded between 12:40 and 1:40, so only Heron's forecast can tint that.
  expect chart_color(tab, 232, 6.0).g > 50 and chart_color(tab, 270, 6.0) == blank
}

fn is_gray(color: TestColor) -> Bool { 80 < color.r < 140 and (color.r - color.b).abs() < 12 }

test "the later part is charted in gray, apart from the forecast, until the day resumes" {
  set_time_limit(120s)
  tab = open_monday()
  tab.click("Open the park")
  wait_until(tab, "10:40 am")
  tab.click("Hold Heron")
  wait_until(tab, "11:00 am")
  press_chart(tab, "9:00 am")
  wait(1s)

  // Wren played from 9:38 to 9:52, and the forecast has it later.
  guess = chart_color(tab, 55, -5.0)
  expect guess.r > 70 and guess.r > guess.b + 15 and not is_gray(guess)
  tab.click("Hold Wren")
  wait(1s)
  expect is_gray(chart_color(tab, 43, -6.0)) and chart_color(tab, 55, -5.0) == blank
  expect chart_color(tab, 115, 3.0) != hand_color and chart_color(tab, 115, 3.0) != blank
  tab.click("Open the park")
  wait(1s)
  expect chart_color(tab, 43, -6.0) == blank and chart_color(tab, 115, 3.0) == blank
}

// Each label along the foot of the chart, and the minute of the day that it stands under.
fn hours(tab: BrowserTab, minutes_open: Int) -> List<(Text, F64)> {
  labels = read_labels().filter(label => label.2 == 97)
  opening = x_of_minute(tab, 0)
  five_minutes = x_of_minute(tab, 5, minutes_open: minutes_open) - opening
  labels.map(((words, x, _)) => (copy words, ((F64(x) - opening) / five_minutes).round() * 5.0))
}

test "the hours are lettered at their times, and each geyser on its side"
    with Lettering = HeardLettering {} {
  tab = open_monday()
  expect hours(tab, 360) == [
    ("9 am", 0.0), ("10 am", 60.0), ("11 am", 120.0), ("12 pm", 180.0), ("1 pm", 240.0),
    ("2 pm", 300.0),
  ]
  labels = read_labels()
  expect labels.has(("Heron", 6, 58 - 12)) and labels.has(("Wren", 6, 58 + 12))
}

test "a phone letters every second hour, from the day's own opening"
    with Lettering = HeardLettering {} {
  tab = open_day(css(".sunday"))
  tab.resize(360, 700)
  expect hours(tab, 480) == [("4 pm", 0.0), ("6 pm", 120.0), ("8 pm", 240.0), ("10 pm", 360.0)]
}

// The pixels between the end of a geyser's name, which is centered on a row, and the plot's line.
fn room_after_name(tab: BrowserTab, row: F64) -> Int {
  var plot = 0
  while tab.color_at(chart, F64(plot), 58.0) == blank { plot += 1 }
  var end = plot
  while [-2.0, 0.0, 2.0].all(y => tab.color_at(chart, F64(end - 1), row + y) == blank) { end -= 1 }

  plot - end
}

test "Heron's name stands clear of the plot" {
  tab = open_monday()
  wait(1s)
  expect room_after_name(tab, 46.0) >= 10
}

test "each name stands clear of the plot in any window, even with a hold charted beside it" {
  set_time_limit(120s)
  tab = open_monday()
  (key, row) = each(("a", 46.0), ("d", 70.0))
  tab.press(key)
  tab.click("Open the park")
  wait_until(tab, "9:20 am")
  tab.click("Pause")
  for width in [1280, 900, 360] {
    tab.resize(width, 800)
    wait(1s)
    expect room_after_name(tab, row) >= 10
  }
}

expect [0.0, 60.0, 60.9, 61.1, 204.0, 900.0].map(x => tick_under(x, 798.0, 1800))
  == [0, 0, 0, 5, 360, 1800]
