// Touches on the chart that turn out to scroll or zoom the page, or are interrupted.
import test_tabs { BrowserTab, css }
import ../helpers {
  chart, chart_x, clock, held_vents, offer, open_monday_noon, return_to_monday, saved, saved_monday,
  scroll_to_chart, wait_until,
}

with test_tabs

// A thumb's arc, which drifts sideways before it goes up or down.
fn scroll_from(tab: BrowserTab, x: F64, drift: F64, rise: F64) {
  top = tab.bounding_box(chart).y
  tab.finger_down(chart, x, 50.0)
  tab.finger_move(chart, x + drift / 2.0, 48.0)
  tab.finger_move(chart, x + drift, 44.0)
  for part in [0.2, 1.0] { tab.finger_move(chart, x + drift, 44.0 - rise * part) }
  tab.finger_up()
  expect (tab.bounding_box(chart).y - top).abs() > 20.0
}

fn pinch_at(tab: BrowserTab, x: F64) {
  tab.finger_down(chart, x - 20.0, 50.0)
  tab.finger_down(chart, x + 20.0, 50.0, finger: 2)
  for reach in [30.0, 50.0, 80.0] {
    tab.finger_move(chart, x + reach, 50.0, finger: 2)
    tab.finger_move(chart, x - reach, 50.0)
  }

  tab.finger_up()
  tab.finger_up(finger: 2)
}

test "a scroll from the chart that begins sideways only scrolls" {
  set_time_limit(120s)
  tab = open_monday_noon()
  for drift in [10.0, 9.0, 12.0, -9.0, -12.0] {
    scroll_to_chart(tab)
    scroll_from(tab, chart_x(tab, "11:00 am"), drift, 115.0)
    expect clock(tab) == "12:50 pm" and tab.is_visible("2 of 3 granted")
    expect tab.is_disabled("Go forward")
  }

  tab.reload()
  expect offer(tab) == ["Continue Monday, 12:50 pm"]
}

test "a pinch on the chart leaves the clock, the hand and the later part" {
  tab = open_monday_noon()
  tab.tap("Go back")
  tab.tap("Hold Heron")
  scroll_to_chart(tab)
  pinch_at(tab, chart_x(tab, "11:00 am"))
  expect clock(tab) == "12:35 pm" and held_vents(tab) == ["Heron"]
  tab.click("Go forward")
  expect clock(tab) == "12:50 pm"
}

// What becomes of a touch that isn't a tap or a one-finger drag. In `joined`, a second finger comes
// down on the chart, and the one that's `last` goes on alone.
type Stray = scrolled(rise: F64) | joined(last: Int) | pinched_from_below | interrupted

fn touch_astray(tab: BrowserTab, x: F64, drift: F64, stray: Stray) {
  scroll_to_chart(tab)
  if stray is :scrolled(rise) { return scroll_from(tab, x, drift, rise) }
  tab.finger_down(chart, x, 50.0)
  tab.finger_move(chart, x + drift, 50.0)
  match stray {
    :joined(last) => {
      tab.finger_down(chart, 150.0, 50.0, finger: 2)
      tab.finger_up(finger: 3 - last)
      tab.finger_move(chart, 90.0, 50.0, finger: last)
      tab.finger_up(finger: last)
    }
    :pinched_from_below => {
      tab.finger_down(css("aside"), x - 20.0, 20.0, finger: 2)
      tab.finger_move(css("aside"), x - 90.0, 110.0, finger: 2)
      tab.finger_up()
      tab.finger_up(finger: 2)
    }
    else => tab.cancel_touch()
  }
}

fn expect_no_stray_touch_changes(tab: BrowserTab) {
  before = (tab.screen(), saved(tab))

  // From 2:55 pm, a drift to the right reaches closing.
  for (time, drift) in [("2:55 pm", 10.0), ("12:00 pm", -60.0)] {
    for stray in [
      Stray.scrolled(115.0), :scrolled(-115.0), :joined(1), :joined(2), :pinched_from_below,
      :interrupted,
    ] {
      // The page doesn't scroll for a finger that has gone far sideways.
      if stray is :scrolled(_) and drift.abs() > 12.0 { continue }
      touch_astray(tab, chart_x(tab, time), drift, stray)
      expect (tab.screen(), saved(tab)) == before
    }
  }
}

test "no touch that scrolls, zooms or is joined moves the clock or a tapped hand" {
  set_time_limit(4m)
  tab = open_monday_noon()
  tab.press("b")
  tab.press("a")
  expect_no_stray_touch_changes(tab)
  tab.press("n")
  expect clock(tab) == "12:50 pm" and tab.is_disabled("Go forward")
}

test "nor does one close the park, end a key's hold or disturb the day that another tab saved" {
  set_time_limit(4m)
  tab = return_to_monday()
  tab.key_down("d")
  tab.store(:local, "day/unfinished", saved_monday([], minutes: 30))
  expect_no_stray_touch_changes(tab)
  tab.key_up("d")
  expect held_vents(tab) == []
  tab.press("n")
  tab.press("n")
  expect tab.is_visible("Monday: 3 of 3 wishes granted")
}

test "a running day that's scrolled from the chart stops where it was, and is saved there" {
  set_time_limit(120s)
  tab = open_monday_noon()
  scroll_to_chart(tab)
  tab.press("p")
  wait_until(tab, "12:53 pm")
  scroll_from(tab, chart_x(tab, "11:00 am"), 10.0, 115.0)
  expect clock(tab) == "12:53 pm"
  tab.reload()
  expect offer(tab) == ["Continue Monday, 12:53 pm"]
}
