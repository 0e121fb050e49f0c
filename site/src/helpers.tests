import browser
import test_tabs { BrowserTab, TestColor, css, in_row, open_blank_tab, role, wait }
import ./draw/lettering { Lettering }
import ./rules/attempt { Attempt }
import ./rules/geyser { Geyser }
import ./rules/helpers { Hold, play }
import ./rules/kept { Choice, KeptDay, write_day }

pub table Device | width: Int | height: Int | has_touch: Bool {
  desktop        | 1280       | 800         | false
  phone          | 390        | 750         | true
}

// A key in the browser's storage, and its text.
pub type Stored = (Text, Text)

// The first screen, in a tab that draws one frame for each minute in the park.
pub fn open_page(device: Device = :desktop, stored: [Stored] = []) -> BrowserTab {
  tab = open_blank_tab()
  if device.has_touch { tab.add_touch_screen() }
  for (key, text) in stored { tab.store(:local, key, text) }
  tab.visit("/")
  tab.resize(device.width, device.height)
  tab.set_frame_rate(4)
  tab
}

// A tab on the day that a button of the first screen leads to.
pub fn open_day(button: Str, device: Device = :desktop, stored: [Stored] = []) -> BrowserTab {
  tab = open_page(device: device, stored: stored)
  tab.click(button)
  tab
}

pub fn open_monday() -> BrowserTab { open_day("Begin Monday") }

pub fn continue_from(unfinished: Text, device: Device = :desktop) -> BrowserTab {
  stored: List<Stored> = [("day/unfinished", unfinished)]
  open_day(css("button", showing: "Continue"), device: device, stored: stored)
}

pub fn clock(tab: BrowserTab) -> Text { tab.texts(css(".clock")).join("") }

pub fn wait_until(tab: BrowserTab, time: Str) {
  for _ in 0..3 {
    if clock(tab) != time { wait(250ms * (minute_of(time) - minute_of(clock(tab)))) }
  }

  expect clock(tab) == time
}

pub fn minute_of(time: Str) -> Int {
  numbers = time.replace(":", " ").split(' ').list().filter_map(part => part.to_int())
  numbers[0] % 12 * 60 + numbers[1] + (if time.ends_with("pm") { 12 * 60 } else { 0 })
}

// The color at a point of the scene, which is 760 units high with the ground 440 from its top.
pub fn scene_color(tab: BrowserTab, x: F64, y: F64) -> TestColor {
  box = tab.bounding_box(css("#scene"))
  scale = box.height / 760.0
  tab.color_at(css("#scene"), box.width / 2.0 + x * scale, (y + 440.0) * scale)
}

// Fast forward takes a day of eight hours in forty seconds.
pub fn finish_day(tab: BrowserTab) {
  tab.click("Fast forward")
  wait(41s)
}

fn hold_wren_for_the_okafors(tab: BrowserTab) {
  tab.click("Hold Wren")
  tab.click("Open the park")
  wait_until(tab, "10:12 am")
  tab.click("Release Wren")
}

// The evening of a Monday on which Wren was held until 10:12 am, and nothing else was done.
pub fn open_monday_evening() -> BrowserTab {
  tab = open_monday()
  hold_wren_for_the_okafors(tab)
  finish_day(tab)
  tab
}

// The same Monday, paused at 10:20 am.
pub fn open_monday_morning() -> BrowserTab {
  tab = open_monday()
  hold_wren_for_the_okafors(tab)
  wait_until(tab, "10:20 am")
  tab.click("Pause")
  tab
}

pub const chart = css("#timeline")

// The place across the chart of a minute of the day, which runs between margins of 60 and 18
// pixels.
pub fn x_of_minute(tab: BrowserTab, minute: Int, minutes_open: Int = 360) -> F64 {
  (left, right) = (60.0, tab.bounding_box(chart).width - 18.0)
  left + (right - left) * F64(minute) / F64(minutes_open)
}

// The place across Monday's chart of a time.
pub fn chart_x(tab: BrowserTab, time: Str) -> F64 { x_of_minute(tab, minute_of(time) - 9 * 60) }

// The color on Monday's chart at a minute of the day. The line is 58 pixels from the top.
pub fn chart_color(tab: BrowserTab, minute: Int, above_line: F64) -> TestColor {
  tab.color_at(chart, x_of_minute(tab, minute), 58.0 - above_line)
}

pub const wren_color = TestColor { r: 0xff, g: 0xa9, b: 0x87, a: 255 }

pub fn press_chart(tab: BrowserTab, time: Str) {
  tab.point_at(chart, chart_x(tab, time), 50.0)
  tab.pointer_down()
  tab.pointer_up()
}

pub const forget_question = role(:dialog, "Forget your unfinished day?")

// The first screen's Continue button, if it has one.
pub fn offer(tab: BrowserTab) -> List<Text> {
  expect tab.is_visible(css(".week"))
  tab.texts(css("button", showing: "Continue"))
}

// The times at which the log says that wishes were granted.
pub fn granted_at(tab: BrowserTab) -> List<Text> {
  tab.texts(css(".log li")).filter_map(line => line.cut_text("Got it at ").1.map(time => "{time}"))
}

pub fn stars(tab: BrowserTab, day: Str) -> Text? {
  tab.attribute(css(".{day} .stars"), "aria-label")
}

pub fn see_the_evening(tab: BrowserTab, title: Str) { tab.click(in_row(title, "See the evening")) }

// Friday with Heron held from opening, paused at 12:44 pm.
pub fn play_into_friday(tab: BrowserTab) {
  tab.click(css(".friday"))
  tab.press("a")
  tab.click("Open the park")
  wait_until(tab, "12:44 pm")
  tab.click("Pause")
}

// What the page would save of a Monday with these holds, which is played to closing by default.
pub fn saved_monday(holds: [Hold], minutes: Int = 360) -> Text {
  saved_day(:weekday(:monday), holds, minutes)
}

pub fn saved_day(choice: Choice, holds: [Hold], minutes: Int) -> Text {
  write_day(KeptDay.of(choice, Attempt(play(choice.plan(), holds, minutes: minutes))))
}

// What's stored after a Monday on which every wish was granted.
pub fn after_monday() -> List<Stored> {
  [("records", `{"best":{"monday":3}}`), ("day/monday", saved_monday([(Geyser.wren, 0, 72)]))]
}

// A phone on which Wren was held until 10:12 am, and Monday is paused at 12:50 pm.
pub fn open_monday_noon() -> BrowserTab {
  tab = continue_from(saved_monday([(Geyser.wren, 0, 72)], minutes: 230), device: :phone)
  expect clock(tab) == "12:50 pm"
  tab
}

// Monday, gone back into from its evening, so that the later part reaches closing.
pub fn return_to_monday() -> BrowserTab {
  tab = open_day("See the evening", device: :phone, stored: after_monday())
  press_chart(tab, "2:30 pm")
  tab
}

// Brings the chart into view, with room to scroll either way.
pub fn scroll_to_chart(tab: BrowserTab) {
  tab.scroll_by(css(".vent.wren h2"), 0.0, tab.bounding_box(chart).y - 520.0)
  wait(1s)
}

// All that the browser has saved.
pub fn saved(tab: BrowserTab) -> List<Text> {
  tab.stored_keys(:local).map(key => "{key} {tab.stored(:local, key) else ""}")
}

pub fn totals(tab: BrowserTab) -> List<Text> { tab.texts(css(".ledger .total")) }

pub fn held_vents(tab: BrowserTab) -> List<Text> { tab.texts(css(".vent:has(.held) h2")) }

// A mark is a row of warm dots, 8 units apart. The vents are 34 units up, and a meter is 7.4.
pub fn has_mark(tab: BrowserTab, x: F64, meters: Int) -> Bool {
  List
    .filled_by(8, i => x + F64(i))
    .any(at => scene_color(tab, at, -34.0 - 7.4 * F64(meters)).r > 200)
}

// With this in place, a test hears each call of Lettering.write, and no words are painted.
pub data HeardLettering {}

pub HeardLettering is Lettering {
  fn write(self, _context: CanvasRenderingContext2D, _words: Str, _x: F64, _y: F64) {}
}

// Words, and where they are to the nearest unit of their picture.
pub type Label = (Text, Int, Int)

// What the canvases write in the next second, without repeats. The day should be standing still.
pub fn read_labels() -> List<Label> {
  earlier = Lettering.write.calls.size
  wait(1s)
  var labels: List<Label> = []
  for call in Lettering.write.calls[earlier..] {
    label: Label = (call.args.words, nearest(call.args.x), nearest(call.args.y))
    if not labels.has(label) { labels.push(label) }
  }

  labels
}

fn nearest(place: F64) -> Int { place.round().to_int() else panic("a label has a place") }
