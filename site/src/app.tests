import test_tabs { BrowserTab, css, open_tab, role, wait }
import ./helpers { clock, finish_day, open_monday, wait_until }

with test_tabs

test "the clock stands still until the park opens, and then an hour takes fifteen seconds" {
  tab = open_monday()
  wait(5s)
  expect clock(tab) == "9:00 am"
  tab.click("Open the park")
  wait_until(tab, "9:01 am")
  wait(15s)
  expect clock(tab) == "10:01 am"
}

test "pausing stops the day, and so does looking away" {
  tab = open_monday()
  tab.click("Open the park")
  wait_until(tab, "9:10 am")
  tab.click("Pause")
  wait(5s)
  expect clock(tab) == "9:10 am"
  tab.click("Resume")
  wait_until(tab, "9:20 am")
  tab.hide()
  tab.show()
  wait(5s)
  expect clock(tab) == "9:20 am" and tab.is_visible("Resume")
}

test "every screen fits a phone, where a tap on the picture holds a vent" {
  set_time_limit(120s)
  tab = open_tab("/")
  tab.set_frame_rate(4)
  tab.resize(360, 700)
  expect not tab.overflows_horizontally(css("html"))
  tab.click(css(".saturday"))
  tab.finger_down(css("#scene"), 300.0, 100.0)
  tab.finger_up()
  expect tab.is_visible("Release Wren") and not tab.overflows_horizontally(css("html"))
  tab.click("Open the park")
  finish_day(tab)
  expect tab.count(css(".postcard")) == 6 and not tab.overflows_horizontally(css("html"))
}

test "random play never breaks the page" {
  set_time_limit(120s)
  open_monday().run_random_steps(40)
}

fn tips_out_of_reach(tab: BrowserTab) -> List<Text> {
  tab.texts(css(":is([data-tip], [title]):not(button:enabled, a[href], [tabindex='0'])"))
}

test "on every screen, whatever has a tooltip can take the focus" {
  set_time_limit(120s)
  tab = open_monday()
  expect tab.count(css("[data-tip]")) > 0 and tips_out_of_reach(tab).is_empty()
  tab.click("Open the park")
  finish_day(tab)
  expect tab.count(css(".postcard")) == 3 and tips_out_of_reach(tab).is_empty()
  tab.click("Choose a day")
  expect tips_out_of_reach(tab).is_empty()
}

// A tooltip stays open while the pointer is on it, so it would take a press for what's under it.
test "while a day is played, no tooltip lies over a button" {
  set_time_limit(120s)
  tab = open_monday()
  (width, height) = each((1280, 800), (900, 600), (360, 1000))
  tab.resize(width, height)

  // There's somewhere to go in both directions, so that every button has its tooltip.
  tab.click("Open the park")
  wait_until(tab, "9:20 am")
  tab.press("b")
  owners = [
    "Choose a day", "How to play", "Mute", "Start the day over", "Fast forward", "Go back",
    "Go forward",
  ].map(name => role(:button, name))
    + [css(".heron .gauge", showing: "Heat"), css(".heron .gauge", showing: "Pressure")]
    + [css(".wren .gauge", showing: "Heat"), css(".wren .gauge", showing: "Pressure")]
  expect tab.count(css("[data-tip]")) == owners.size
  for owner in owners {
    tab.hover(css(".clock"))
    wait(1s)
    tab.hover(owner)
    wait(1s)
    tip = tab.bounding_box(role(:tooltip))
    expect not tab.bounding_boxes(css("button")).any(button => button.overlaps(tip))
  }
}

// The spaces that come straight after a digit, as in "10:12 am" and "26 m".
fn spaces_after_digits(texts: [Text]) -> Int {
  texts.sum(text => text.split(' ').list().reversed()[1..].count(word => ends_in_digit(word)))
}

fn ends_in_digit(word: Str) -> Bool { word.bytes.last() is some(last) and last.is_digit() }

// Each such space has to be inside a figure, and each figure on one line, however narrow the
// window.
fn expect_whole_figures(tab: BrowserTab, places: [Str]) {
  for place in places {
    spaces = spaces_after_digits(tab.texts(css(place)))
    expect spaces > 0 and spaces_after_digits(tab.texts(css("{place} .figure"))) == spaces
  }

  for width in [320, 350, 380, 410, 440, 900, 1100, 1280] {
    tab.resize(width, 800)
    expect tab.bounding_boxes(css(".figure")).all(box => box.height < 25.0)
  }
}

test "wherever words can wrap, a time or a figure stays on one line with its unit" {
  set_time_limit(120s)
  tab = open_monday()
  tab.click("Hold Wren")
  tab.click("Open the park")
  wait_until(tab, "9:10 am")
  tab.click("How to play")
  expect_whole_figures(tab, [".radio", ".wish", ".party", ".visit", ".help p"])
  tab.click("Close")
  tab.click("Resume")
  finish_day(tab)
  expect_whole_figures(tab, [
    ".log time", ".log time + span", ".message", ".sender small", ".eruptions td",
  ])
}

// How far the warning is from the window's left, top, right and bottom.
fn margins_of_warning(tab: BrowserTab) -> List<F64> {
  box = tab.bounding_box(css(".toasts"))
  [box.x, box.y, 1280.0 - box.x - box.width, 800.0 - box.y - box.height].map(it => it.round())
}

test "a warning is in the sky where there's a scene, even under a dialog, and else in the corner" {
  set_time_limit(120s)
  tab = open_monday()
  tab.set_storage_full(true)
  tab.click("Open the park")
  wait_until(tab, "9:10 am")
  expect margins_of_warning(tab)[..2] == [16.0, 176.0]
  tab.click("How to play")
  expect margins_of_warning(tab)[..2] == [16.0, 176.0]
  tab.click("Close")
  tab.click("Choose a day")
  expect margins_of_warning(tab)[1..3] == [16.0, 16.0]
  tab.click("Continue Monday, 9:10 am")
  tab.click("Resume")
  finish_day(tab)
  expect margins_of_warning(tab)[2..] == [16.0, 16.0]
}
