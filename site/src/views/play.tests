import test_tabs { BrowserTab, css, open_blank_tab }
import ../helpers { wait_until }
import ../rules/week { Weekday }

with test_tabs

const phone_width = 390
const phone_height = 750

fn open_on_phone(weekday: Weekday) -> BrowserTab {
  tab = open_blank_tab()
  tab.add_touch_screen()
  tab.visit("/")
  tab.resize(phone_width, phone_height)
  tab.set_frame_rate(4)
  tab.click(css(".{weekday.name}"))
  tab
}

// Whether some match is wholly in the window.
fn is_in_view(tab: BrowserTab, target: Str) -> Bool {
  tab.bounding_boxes(target).any(box => {
    0.0 <= box.x <= F64(phone_width) - box.width and 0.0 <= box.y <= F64(phone_height) - box.height
  })
}

// Those that are out of view, of the things that every moment of play needs.
fn controls_out_of_view(tab: BrowserTab) -> List<Text> {
  selectors: List<Text> = [".clock", ".pause", "#scene", ".vent.heron button", ".vent.wren button"]
  selectors.filter(selector => not is_in_view(tab, css(selector)))
}

fn shows_party(tab: BrowserTab, wish: Str, countdown: Str) -> Bool {
  is_in_view(tab, css(".wish", text: wish)) and is_in_view(tab, css(".visit", showing: countdown))
}

test "a phone shows the controls and both of Friday's first parties without scrolling" {
  set_time_limit(120s)
  tab = open_on_phone(:friday)
  tab.press("a")
  tab.click("Open the park")
  wait_until(tab, "12:44 pm")
  expect controls_out_of_view(tab) == []
  expect shows_party(tab, "Heron at 38 m", "Here for 26 min")
  expect shows_party(tab, "Both together", "Here for 36 min")
}
