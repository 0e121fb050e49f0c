import test_tabs { BrowserTab, TestColor, css, wait }
import ../draw/lettering { Lettering }
import ../helpers {
  HeardLettering, after_monday, chart, chart_color, chart_x, clock, continue_from, has_mark,
  held_vents, offer, open_day, open_monday, open_monday_morning, press_chart, read_labels, saved,
  saved_monday, wait_until, wren_color, x_of_minute,
}
import ../rules/geyser { Geyser }
import ../rules/helpers as rules
import ../rules/week { Weekday }

with test_tabs

const heron_color = TestColor { r: 0x7f, g: 0xd4, b: 0xf0, a: 255 }
const hand_color = TestColor { r: 0x8f, g: 0x9d, b: 0xe0, a: 255 }
const blank = TestColor { r: 0x21, g: 0x1a, b: 0x27, a: 255 }

test "eruptions and holds are charted at their times, on their own sides of the line" {
  tab = open_monday()
  tab.click("Open the park")
  wait_until(tab, "10:25 am")
  tab.click("Hold Heron")
  wait_until(tab, "10:40 am")

  // Wren played from 9:38 to 9:52, and Heron from 10:05 to 10:23.
  expect chart_color(tab, 43, -6.0) == wren_color and chart_color(tab, 43, 6.0) == blank
  expect chart_color(tab, 70, 12.0) == heron_color and chart_color(tab, 30, -6.0) == blank
  expect chart_color(tab, 92, 3.0) == hand_color and chart_color(tab, 92, -3.0) != hand_color
}

test "a visit is shaded from its arrival to its departure" {
  tab = open_monday()
  wait(1s)
  expect [158, 162, 218, 222].map(minute => chart_color(tab, minute, 30.0) == blank)
    == [true, false, false, true]
}

test "the forecast follows the hand, even before the park opens" {
  tab = open_monday()
  wait(1s)
  expect chart_color(tab, 52, -5.0).r > 70
  tab.click("Hold Wren")
  wait(1s)
  expect chart_color(tab, 52, -5.0) == blank
}

test "the forecast is still charted in the afternoon" {
  set_time_limit(120s)
  tab = open_monday()
  tab.click("Open the park")
  wait_until(tab, "12:20 pm")

  // No visit is shaded between 12:40 and 1:40, so only Heron's forecast can tint that.
  expect chart_color(tab, 232, 6.0).g > 50 and chart_color(tab, 270, 6.0) == blank
}

test "a straining geyser says how high it would go, and then goes that high" {
  tab = open_monday()
  tab.click("Hold Wren")
  tab.click("Open the park")
  wait_until(tab, "10:10 am")
  film = rules.play(Weekday.monday.plan(), [(Geyser.wren, 0, 70)], minutes: 80).film
  expect film.map(frame => frame.wren).max() == 32
  expect tab.texts(css(".wren .state")) == ["Ready for 32 m"]
  expect has_mark(tab, 205.0, 32)
  tab.click("Release Wren")
  wait_until(tab, "10:20 am")
  expect chart_color(tab, 71, -20.0) == wren_color and chart_color(tab, 71, -25.0) != wren_color
}

// Each label along the foot of the chart, and the minute of the day that it stands under.
fn hours(tab: BrowserTab, minutes_open: Int) -> List<(Text, F64)> {
  labels = read_labels().filter(label => label.2 == 97)
  opening = x_of_minute(tab, 0)
  five_minutes = x_of_minute(tab, 5, minutes_open: minutes_open) - opening
  labels.map(((words, x, _)) => (copy words, ((F64(x) - opening) / five_minutes).round() * 5.0))
}

test "the hours are lettered at their times, and each geyser on its side"
    with Lettering = HeardLettering {} {
  tab = open_monday()
  expect hours(tab, 360) == [
    ("9 am", 0.0), ("10 am", 60.0), ("11 am", 120.0), ("12 pm", 180.0), ("1 pm", 240.0),
    ("2 pm", 300.0),
  ]
  labels = read_labels()
  expect labels.has(("Heron", 6, 58 - 12)) and labels.has(("Wren", 6, 58 + 12))
}

test "a phone letters every second hour, from the day's own opening"
    with Lettering = HeardLettering {} {
  tab = open_day(css(".sunday"))
  tab.resize(360, 700)
  expect hours(tab, 480) == [("4 pm", 0.0), ("6 pm", 120.0), ("8 pm", 240.0), ("10 pm", 360.0)]
}

// The pixels between the end of a geyser's name, which is centered on a row, and the plot's line.
fn room_after_name(tab: BrowserTab, row: F64) -> Int {
  var plot = 0
  while tab.color_at(chart, F64(plot), 58.0) == blank { plot += 1 }
  var end = plot
  while [-2.0, 0.0, 2.0].all(y => tab.color_at(chart, F64(end - 1), row + y) == blank) { end -= 1 }

  plot - end
}

test "Heron's name stands clear of the plot" {
  tab = open_monday()
  wait(1s)
  expect room_after_name(tab, 46.0) >= 10
}

test "each name stands clear of the plot in any window, even with a hold charted beside it" {
  set_time_limit(120s)
  tab = open_monday()
  (key, row) = each(("a", 46.0), ("d", 70.0))
  tab.press(key)
  tab.click("Open the park")
  wait_until(tab, "9:20 am")
  tab.click("Pause")
  for width in [1280, 900, 360] {
    tab.resize(width, 800)
    wait(1s)
    expect room_after_name(tab, row) >= 10
  }
}

test "a press goes to the minute under it and pauses, and a drag follows until it's lifted" {
  tab = open_monday_morning()
  tab.click("Resume")
  press_chart(tab, "10:12 am")
  wait(1s)
  expect clock(tab) == "10:12 am" and held_vents(tab) == ["Wren"]
  tab.pointer_down()
  for (time, reached) in [
    ("9:31 am", "9:31 am"), ("8:45 am", "9:00 am"), ("2:00 pm", "10:20 am"),
    ("10:13 am", "10:13 am"),
  ] {
    tab.point_at(chart, chart_x(tab, time), 50.0)
    expect clock(tab) == reached
  }

  tab.pointer_up()
  tab.point_at(chart, chart_x(tab, "9:31 am"), 50.0)
  tab.right_click(chart)
  expect clock(tab) == "10:13 am" and held_vents(tab) == []
}

expect [0.0, 60.0, 60.9, 61.1, 204.0, 900.0].map(x => tick_under(x, 798.0, 1800))
  == [0, 0, 0, 5, 360, 1800]

test "a finger moves the clock by a tap or a sideways drag, and not by scrolling" {
  tab = open_monday_morning()
  tab.resize(390, 750)
  tab.finger_down(chart, chart_x(tab, "9:30 am"), 80.0)
  tab.finger_move(chart, chart_x(tab, "9:30 am") + 10.0, 10.0)
  tab.finger_up()
  expect clock(tab) == "10:20 am"
  tab.finger_down(chart, chart_x(tab, "9:30 am"), 50.0)
  tab.finger_up()
  expect clock(tab) == "9:30 am"
  tab.finger_down(chart, chart_x(tab, "9:30 am"), 50.0)
  tab.finger_move(chart, chart_x(tab, "10:15 am"), 50.0)
  expect clock(tab) == "10:15 am"
}

// A phone on which Wren was held until 10:12 am, and Monday is paused at 12:50 pm.
fn open_monday_noon() -> BrowserTab {
  tab = continue_from(saved_monday([(Geyser.wren, 0, 72)], minutes: 230), device: :phone)
  expect clock(tab) == "12:50 pm"
  tab
}

// Brings the chart into view, with room to scroll either way.
fn scroll_to_chart(tab: BrowserTab) {
  tab.scroll_by(css(".vent.wren h2"), 0.0, tab.bounding_box(chart).y - 520.0)
  wait(1s)
}

// A thumb's arc, which drifts sideways before it goes up or down.
fn scroll_from(tab: BrowserTab, x: F64, drift: F64, rise: F64) {
  top = tab.bounding_box(chart).y
  tab.finger_down(chart, x, 50.0)
  tab.finger_move(chart, x + drift / 2.0, 48.0)
  tab.finger_move(chart, x + drift, 44.0)
  for part in [0.2, 1.0] { tab.finger_move(chart, x + drift, 44.0 - rise * part) }
  tab.finger_up()
  expect (tab.bounding_box(chart).y - top).abs() > 20.0
}

fn pinch_at(tab: BrowserTab, x: F64) {
  tab.finger_down(chart, x - 20.0, 50.0)
  tab.finger_down(chart, x + 20.0, 50.0, finger: 2)
  for reach in [30.0, 50.0, 80.0] {
    tab.finger_move(chart, x + reach, 50.0, finger: 2)
    tab.finger_move(chart, x - reach, 50.0)
  }

  tab.finger_up()
  tab.finger_up(finger: 2)
}

test "a scroll from the chart that begins sideways only scrolls" {
  set_time_limit(120s)
  tab = open_monday_noon()
  for drift in [10.0, 9.0, 12.0, -9.0, -12.0] {
    scroll_to_chart(tab)
    scroll_from(tab, chart_x(tab, "11:00 am"), drift, 115.0)
    expect clock(tab) == "12:50 pm" and tab.is_visible("2 of 3 granted")
    expect tab.is_disabled("Go forward")
  }

  tab.reload()
  expect offer(tab) == ["Continue Monday, 12:50 pm"]
}

test "a pinch on the chart leaves the clock, the hand and the later part" {
  tab = open_monday_noon()
  tab.tap("Go back")
  tab.tap("Hold Heron")
  scroll_to_chart(tab)
  pinch_at(tab, chart_x(tab, "11:00 am"))
  expect clock(tab) == "12:35 pm" and held_vents(tab) == ["Heron"]
  tab.click("Go forward")
  expect clock(tab) == "12:50 pm"
}

test "the clock follows one finger, and stays where it's lifted, in the saved day too" {
  tab = open_monday_noon()
  scroll_to_chart(tab)
  tab.finger_down(chart, chart_x(tab, "11:00 am"), 50.0)
  tab.finger_up()
  expect clock(tab) == "11:00 am"
  tab.finger_down(chart, chart_x(tab, "11:00 am"), 50.0)
  for time in ["10:30 am", "10:05 am"] {
    tab.finger_move(chart, chart_x(tab, time), 50.0)
    expect clock(tab) == time
  }

  tab.finger_up()
  expect clock(tab) == "10:05 am" and held_vents(tab) == ["Wren"]
  tab.reload()
  expect offer(tab) == ["Continue Monday, 10:05 am"]
}

// What becomes of a touch that isn't a tap or a one-finger drag. In `joined`, a second finger comes
// down on the chart, and the one that's `last` goes on alone.
type Stray = scrolled(rise: F64) | joined(last: Int) | pinched_from_below | interrupted

fn touch_astray(tab: BrowserTab, x: F64, drift: F64, stray: Stray) {
  scroll_to_chart(tab)
  if stray is :scrolled(rise) { return scroll_from(tab, x, drift, rise) }
  tab.finger_down(chart, x, 50.0)
  tab.finger_move(chart, x + drift, 50.0)
  match stray {
    :joined(last) => {
      tab.finger_down(chart, 150.0, 50.0, finger: 2)
      tab.finger_up(finger: 3 - last)
      tab.finger_move(chart, 90.0, 50.0, finger: last)
      tab.finger_up(finger: last)
    }
    :pinched_from_below => {
      tab.finger_down(css("aside"), x - 20.0, 20.0, finger: 2)
      tab.finger_move(css("aside"), x - 90.0, 110.0, finger: 2)
      tab.finger_up()
      tab.finger_up(finger: 2)
    }
    else => tab.cancel_touch()
  }
}

fn expect_no_stray_touch_changes(tab: BrowserTab) {
  before = (tab.screen(), saved(tab))

  // From 2:55 pm, a drift to the right reaches closing.
  for (time, drift) in [("2:55 pm", 10.0), ("12:00 pm", -60.0)] {
    for stray in [
      Stray.scrolled(115.0), :scrolled(-115.0), :joined(1), :joined(2), :pinched_from_below,
      :interrupted,
    ] {
      // The page doesn't scroll for a finger that has gone far sideways.
      if stray is :scrolled(_) and drift.abs() > 12.0 { continue }
      touch_astray(tab, chart_x(tab, time), drift, stray)
      expect (tab.screen(), saved(tab)) == before
    }
  }
}

test "no touch that scrolls, zooms or is joined moves the clock or a tapped hand" {
  set_time_limit(4m)
  tab = open_monday_noon()
  tab.press("b")
  tab.press("a")
  expect_no_stray_touch_changes(tab)
  tab.press("n")
  expect clock(tab) == "12:50 pm" and tab.is_disabled("Go forward")
}

// Monday, gone back into from its evening, so that the later part reaches closing.
fn return_to_monday() -> BrowserTab {
  tab = open_day("See the evening", device: :phone, stored: after_monday())
  press_chart(tab, "2:30 pm")
  tab
}

test "nor does one close the park, end a key's hold or disturb the day that another tab saved" {
  set_time_limit(4m)
  tab = return_to_monday()
  tab.key_down("d")
  tab.store(:local, "day/unfinished", saved_monday([], minutes: 30))
  expect_no_stray_touch_changes(tab)
  tab.key_up("d")
  expect held_vents(tab) == []
  tab.press("n")
  tab.press("n")
  expect tab.is_visible("Monday: 3 of 3 wishes granted")
}

test "a running day that's scrolled from the chart stops where it was, and is saved there" {
  set_time_limit(120s)
  tab = open_monday_noon()
  scroll_to_chart(tab)
  tab.press("p")
  wait_until(tab, "12:53 pm")
  scroll_from(tab, chart_x(tab, "11:00 am"), 10.0, 115.0)
  expect clock(tab) == "12:53 pm"
  tab.reload()
  expect offer(tab) == ["Continue Monday, 12:53 pm"]
}

test "a hold that ends during a drag doesn't come back when the drag is undone" {
  tab = open_monday_noon()
  scroll_to_chart(tab)
  tab.key_down("a")
  wait(1s)
  tab.finger_down(chart, chart_x(tab, "11:00 am"), 50.0)
  tab.finger_move(chart, chart_x(tab, "10:05 am"), 50.0)
  tab.key_up("a")
  tab.cancel_touch()
  expect clock(tab) == "12:50 pm" and held_vents(tab) == []
}

// A finger has dragged the clock from 12:50 pm to 10:05 am, where Wren was held, and is still down.
fn drag_to_the_morning() -> BrowserTab {
  tab = open_monday_noon()
  scroll_to_chart(tab)
  tab.finger_down(chart, chart_x(tab, "11:00 am"), 50.0)
  tab.finger_move(chart, chart_x(tab, "10:05 am"), 50.0)
  tab
}

test "a vent that's tapped during a drag stays held if the drag is finished, and not if it's undone" {
  tab = drag_to_the_morning()
  tab.press("a")
  expect held_vents(tab) == ["Heron"]
  if each(false, true) {
    tab.finger_up()
    expect clock(tab) == "10:05 am" and held_vents(tab) == ["Heron"]
  } else {
    tab.cancel_touch()
    expect clock(tab) == "12:50 pm" and held_vents(tab) == []
  }
}

test "resuming, going back or starting over goes on from a drag, which can't then be undone" {
  set_time_limit(120s)
  tab = drag_to_the_morning()
  (keys, time) = each(("pp", "10:05 am"), ("b", "9:50 am"), ("r", "9:00 am"))
  for key in keys.chars { tab.press("{key}") }
  if keys == "r" { tab.click("Start over") }
  before = (tab.screen(), saved(tab))
  tab.cancel_touch()
  expect clock(tab) == time and (tab.screen(), saved(tab)) == before
}

test "a drag may wander up or down, or have a finger on a vent beside it" {
  set_time_limit(120s)
  tab = open_monday_noon()
  scroll_to_chart(tab)
  if each(false, true) { tab.finger_down("Hold Heron", 40.0, 20.0, finger: 2) }
  tab.finger_down(chart, chart_x(tab, "11:00 am"), 50.0)
  tab.finger_move(chart, chart_x(tab, "10:05 am"), 50.0)
  tab.finger_move(chart, chart_x(tab, "10:55 am"), -60.0)
  tab.finger_up()
  expect clock(tab) == "10:55 am"
}

test "a drag to closing shows the evening when the finger lifts" {
  tab = return_to_monday()
  scroll_to_chart(tab)
  tab.finger_down(chart, chart_x(tab, "2:00 pm"), 50.0)
  tab.finger_move(chart, chart_x(tab, "3:05 pm"), 50.0)
  expect clock(tab) == "3:00 pm"
  tab.finger_up()
  expect tab.is_visible("Monday: 3 of 3 wishes granted")
  tab.reload()
  expect offer(tab) == []
}

fn is_gray(color: TestColor) -> Bool { 80 < color.r < 140 and (color.r - color.b).abs() < 12 }

test "the later part is charted in gray, apart from the forecast, until the day resumes" {
  set_time_limit(120s)
  tab = open_monday()
  tab.click("Open the park")
  wait_until(tab, "10:40 am")
  tab.click("Hold Heron")
  wait_until(tab, "11:00 am")
  press_chart(tab, "9:00 am")
  wait(1s)

  // Wren played from 9:38 to 9:52, and the forecast has it later.
  guess = chart_color(tab, 55, -5.0)
  expect guess.r > 70 and guess.r > guess.b + 15 and not is_gray(guess)
  tab.click("Hold Wren")
  wait(1s)
  expect is_gray(chart_color(tab, 43, -6.0)) and chart_color(tab, 55, -5.0) == blank
  expect chart_color(tab, 115, 3.0) != hand_color and chart_color(tab, 115, 3.0) != blank
  tab.click("Open the park")
  wait(1s)
  expect chart_color(tab, 43, -6.0) == blank and chart_color(tab, 115, 3.0) == blank
}
