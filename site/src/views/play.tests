import test_tabs { BrowserTab, css, wait }
import ../helpers {
  Device, after_monday, clock, held_vents, minute_of, open_day, open_page, play_into_friday,
  see_the_evening, totals, wait_until,
}
import ../rules/day { ticks_per_minute }
import ../rules/durations { span }
import ../rules/visit_words { describe_wish }
import ../rules/week { Plan, Weekday }

with test_tabs

const phone = Device.phone

// Whether some match is wholly in the window.
fn is_in_view(tab: BrowserTab, target: Str) -> Bool {
  tab.bounding_boxes(target).any(box => {
    0.0 <= box.x <= F64(phone.width) - box.width and 0.0 <= box.y <= F64(phone.height) - box.height
  })
}

// Those that are out of view, of the things that every moment of play needs.
fn controls_out_of_view(tab: BrowserTab) -> List<Text> {
  selectors: List<Text> = [
    ".clock",
    ".pause",
    "[aria-label='Go back']",
    "[aria-label='Go forward']",
    "#scene",
    ".vent.heron button",
    ".vent.wren button",
  ]
  selectors.filter(selector => not is_in_view(tab, css(selector)))
}

fn shows_party(tab: BrowserTab, wish: Str, countdown: Str) -> Bool {
  is_in_view(tab, css(".wish", text: wish)) and is_in_view(tab, css(".visit", showing: countdown))
}

test "a phone shows the controls and both of Friday's first parties without scrolling" {
  set_time_limit(120s)
  tab = open_day(css(".friday"), device: phone)
  tab.press("a")
  tab.click("Open the park")
  wait_until(tab, "12:44 pm")
  expect controls_out_of_view(tab) == []
  expect shows_party(tab, "Heron at 38 m", "Here for 26 min")
  expect shows_party(tab, "Both together", "Here for 36 min")
}

// The wish and countdown of each party that's present, or else of the next one due.
fn parties_to_show(plan: Plan, now: Int) -> List<(Text, Text)> {
  present = plan.tours.filter(tour => tour.arrives <= now < tour.leaves)
  if present.is_empty() and plan.tours.first_where(tour => now < tour.arrives) is some(next) {
    return [(describe_wish(next.wish).alone, "Due in {span(next.arrives - now)}")]
  }

  present.map(tour => (describe_wish(tour.wish).alone, "Here for {span(tour.leaves - now)}"))
}

fn expect_all_in_view(tab: BrowserTab, plan: Plan) {
  now = (minute_of(clock(tab)) - plan.opens) * ticks_per_minute
  expect controls_out_of_view(tab) == []
  expect tab.bounding_box(css("#scene")).height >= 240.0
  for (wish, countdown) in parties_to_show(plan, now) { expect shows_party(tab, wish, countdown) }
}

test "all through every day, a phone shows what's needed to play, and nothing moves under a finger" {
  set_time_limit(120s)
  weekday = each(Weekday.all)
  plan = weekday.plan()
  tab = open_day(css(".{weekday.name}"), device: phone)
  expect_all_in_view(tab, plan)
  buttons = tab.bounding_boxes(css(".vent button"))
  tab.click("Open the park")
  wait(1s)
  scene = tab.bounding_box(css("#scene"))

  // At fast forward, a second is twelve minutes.
  tab.click("Fast forward")
  while minute_of(clock(tab)) + 12 < plan.opens + plan.length / ticks_per_minute {
    wait(1s)
    expect_all_in_view(tab, plan)
    expect tab.bounding_boxes(css(".vent button")) == buttons
    expect tab.bounding_box(css("#scene")) == scene
  }
}

test "a party that has its wish keeps its countdown on a phone" {
  tab = open_day(css(".monday"), device: phone)
  tab.press("d")
  tab.click("Open the park")
  wait_until(tab, "10:12 am")
  tab.press("d")
  wait_until(tab, "10:15 am")
  expect tab.is_visible("1 of 3 granted") and shows_party(tab, "Wren at 26 m", "Here for 35 min")
}

test "once the last party has left, a phone and the radio both say so" {
  set_time_limit(120s)
  tab = open_day(css(".monday"), device: phone)
  tab.click("Open the park")
  wait_until(tab, "2:44 pm")
  expect tab.texts(css(".at-hand li")) == ["One, then the other The Sketching Club Here for 1 min"]
  expect shows_party(tab, "One, then the other", "Here for 1 min")
  wait_until(tab, "2:45 pm")
  expect tab.texts(css(".at-hand li")) == ["No more parties today"]
  expect is_in_view(tab, css(".at-hand li"))
  expect tab.texts(css(".radio")) == ["That's everyone for today."]
}

test "on a phone, Friday outlasts a reload, a declined Tuesday and a look at Monday's evening" {
  set_time_limit(120s)
  tab = open_page(device: phone, stored: after_monday())
  play_into_friday(tab)
  tab.reload()
  expect is_in_view(tab, "Continue Friday, 12:44 pm")
    and not tab.overflows_horizontally(css("html"))
  tab.click(css(".tuesday"))
  tab.click("Cancel")
  see_the_evening(tab, "Monday")
  expect tab.is_visible("Monday: 3 of 3 wishes granted")
  tab.click("Choose a day")
  tab.click("Continue Friday, 12:44 pm")
  wait(1s)
  expect clock(tab) == "12:44 pm" and is_in_view(tab, "Resume") and held_vents(tab) == ["Heron"]
  expect tab.texts(css(".heron .state")) == ["Ready for 43 m"]
    and totals(tab) == ["15,180", "15,180"]
  expect controls_out_of_view(tab) == []
  expect shows_party(tab, "Heron at 38 m", "Here for 26 min")
  expect shows_party(tab, "Both together", "Here for 36 min")
}
