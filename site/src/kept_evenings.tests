// Which evenings are kept, and that they and days of open season come back the same.
import test_tabs { BrowserTab, css, in_row, wait }
import ./helpers {
  chart, clock, continue_from, finish_day, granted_at, offer, open_day, open_monday_evening,
  open_page, press_chart, saved_day, see_the_evening, stars, wait_until,
}

with test_tabs

// All the evening's words, and some pixels of its chart and of each postcard.
fn evening(tab: BrowserTab) -> (Text, List<test_tabs.TestColor>) {
  wait(1s)
  var colors = List.filled_by(20, i => tab.color_at(chart, 80.0 + 50.0 * F64(i), 61.0))
  for card in 0..tab.count(css(".postcard")) {
    for x in [60.0, 180.0, 260.0] { colors.push(tab.color_at(css("#postcard-{card}"), x, 150.0)) }
  }

  (tab.screen(), colors)
}

test "a worse try, though it's later, costs neither the stars nor the kept evening" {
  set_time_limit(4m)
  tab = open_monday_evening()
  best = evening(tab)
  tab.click("Play it again")
  tab.click("Open the park")
  finish_day(tab)
  expect tab.is_visible("Monday: 0 of 3 wishes granted")
  tab.click(in_row("Pine Creek School", "Try this visit again"))
  expect clock(tab) == "10:40 am"
  tab.click("Hold Heron")
  tab.click("Resume")
  wait_until(tab, "11:43 am")
  tab.click("Release Heron")
  finish_day(tab)
  expect tab.is_visible("Monday: 2 of 3 wishes granted")
  expect granted_at(tab) == ["11:45 am.", "2:30 pm."]
  expect tab.has_text(css(".log"), "10 eruptions threw 14,298 barrels")
  tab.reload()
  expect stars(tab, "monday") == "3 of 3 stars" and offer(tab) == []
  expect tab.count("See the evening") == 1
  see_the_evening(tab, "Monday")
  expect evening(tab) == best
}

test "stars from before evenings were kept stay, and don't keep an evening out" {
  set_time_limit(120s)
  tab = open_page()
  tab.store(:local, "records", `{"best":{"tuesday":4}}`)
  tab.store(:local, "muted", "true")
  tab.reload()
  expect stars(tab, "tuesday") == "4 of 4 stars" and tab.count("See the evening") == 0
  tab.click(css(".tuesday"))
  expect tab.attribute("Mute", "aria-pressed") == "true"
  tab.click("Open the park")
  finish_day(tab)
  tab.reload()
  expect stars(tab, "tuesday") == "4 of 4 stars"
  see_the_evening(tab, "Tuesday")
  expect tab.is_visible("Tuesday: 0 of 4 wishes granted")
}

test "a day of open season comes back with its parties, and so does its evening" {
  set_time_limit(4m)
  tab = open_day(css(".season"))
  opening = tab.screen()
  tab.click("Open the park")
  for key in ["a", "d", "d", "a"] {
    tab.press(key)
    wait(7500ms)
  }

  tab.click("Pause")
  (stopped, shown) = (clock(tab), tab.texts(css("main")))
  tab.click("Go back")
  tab.click("Go back")
  (time, earlier) = (clock(tab), tab.screen())
  tab.reload()
  tab.click("Continue Open season, {time}")
  expect tab.screen() == earlier
  tab.click("Go forward")
  tab.click("Go forward")
  expect tab.texts(css("main")) == shown and clock(tab) == stopped
  tab.click("Resume")
  finish_day(tab)
  finished = evening(tab)
  tab.reload()
  see_the_evening(tab, "Open season")
  expect evening(tab) == finished
  tab.click("Play it again")
  expect tab.screen() == opening
}

test "a worse try at a day of open season spares its evening, and a new day replaces it" {
  set_time_limit(4m)
  tab = continue_from(saved_day(:open_season(1), [(:wren, 0, 100)], 475))
  tab.click("Resume")
  wait(2s)
  best = tab.screen()
  expect tab.is_visible("Open season: 1 of 4 wishes granted")
  if each(false, true) { tab.click("Play it again") } else { press_chart(tab, "9:00 am") }
  tab.click("Open the park")
  finish_day(tab)
  expect tab.is_visible("Open season: 0 of 4 wishes granted")
  tab.click("Choose a day")
  see_the_evening(tab, "Open season")
  expect tab.screen() == best
  tab.reload()
  see_the_evening(tab, "Open season")
  expect tab.screen() == best

  tab.click("A new day")
  parties = tab.texts(css("aside .party")).map(party => "{party.cut(',').0}")
  tab.click("Open the park")
  finish_day(tab)
  tab.reload()
  see_the_evening(tab, "Open season")
  expect tab.is_visible("Open season: 0 of {parties.size} wishes granted")
  expect parties.all(name => tab.has_text(css(".log"), name))
    and not parties.all(name => best.contains(name))
}

// What's saved for a day of open season, with each hold in turn for so many ticks.
fn season_text(seed: Int, stretches: [(Str, Int)], now: Int) -> Text {
  holds = stretches.flat_map(((held, ticks)) => List.filled(ticks, "{held}")).join(",")
  "\{\"choice\":\{\"open_season\":{seed}},\"holds\":[{holds}],\"now\":{now}}"
}

// Both of these seeds would deal other parties if the rehearsal looked ahead for both together.
test "days of open season that were kept long ago open as they always have" {
  set_time_limit(120s)
  evening_text =
    season_text(0, [(`"wren"`, 310), ("null", 740), (`"heron"`, 500), ("null", 850)], 2400)
  day_text = season_text(5, [("null", 500), (`"wren"`, 320), ("null", 780)], 1500)
  tab = open_page(device: :phone, stored: [
    ("day/open-season", evening_text),
    ("day/unfinished", day_text),
  ])
  see_the_evening(tab, "Open season")
  expect tab.texts(css(".log li", showing: "came for")) == [
    "12:00 pm The Choral Society came for Wren at 29 m. Got it at 12:02 pm.",
    "1:30 pm The Petrov cousins came for both together. Saw only Wren at 7 m. They weren't up together.",
    "4:30 pm The Night Nurses came for Wren at 26 m. Saw only Heron at 16 m and Wren at 20 m. Closest: Wren at 5:06 pm, 20 m, which is 6 m short.",
    "5:40 pm A wedding party came for Heron at 40 m. Saw only Heron at 31 m and Wren at 20 m. Closest: Heron at 5:47 pm, 31 m, which is 9 m short.",
  ]
  expect tab.texts(css(".ledger dd"))
    == ["8,100", "50,100", "3,985", "2,976", "1,640", "8,919", "13,115", "27,565"]
  tab.click("Choose a day")
  tab.click("Continue Open season, 5:00 pm")
  expect tab.texts(css("aside .tour")) == [
    "Wren at 26 m Cedar Hill School, 2:40 pm Granted at 2:44 pm",
    "Heron at 37 m A wedding party, 4:15 pm Left without their wish. Closest: Heron at 4:19 pm, 31 m, which is 6 m short.",
    "Wren at 32 m The Mapmakers, 5:40 pm Due in 40 min",
    "Wren at 31 m The Chess Club, 7:05 pm Due in 2 h 5 min",
  ]
  expect tab.texts(css(".ledger dd"))
    == ["8,100", "24,600", "3,990", "2,976", "1,741", "7,484", "7,539", "8,970"]
}
