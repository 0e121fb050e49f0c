import test_tabs { BrowserTab, css, in_row, role, wait }
import ./helpers {
  after_monday, chart, clock, continue_from, finish_day, granted_at, held_vents, minute_of, offer,
  open_day, open_monday, open_monday_evening, open_monday_morning, open_page, play_into_friday,
  press_chart, saved, saved_day, saved_monday, see_the_evening, stars, totals, wait_until,
}

with test_tabs

test "a paused day comes back after closing the page, with its later part and the hand of that moment" {
  tab = open_monday_morning()
  tab.click("Go back")
  screen = tab.screen()
  tab.click("Hold Heron")
  tab.close()
  later = open_day("Continue Monday, 10:05 am")
  wait(2s)
  expect later.screen() == screen and held_vents(later) == ["Wren"]
  later.click("Go forward")
  expect clock(later) == "10:20 am" and totals(later) == ["13,650", "13,650"]
}

test "a running day is never saved more than five minutes behind, even at fast forward" {
  tab = open_monday()
  if each(false, true) { tab.click("Fast forward") }
  tab.click("Open the park")
  wait(2s)
  for _ in 0..12 {
    wait(250ms)

    // This is what would be left if the page were killed, with no chance to save.
    left =
      read_day(:unfinished, tab.stored(:local, "day/unfinished") else "") else panic("it's saved")
    expect 0 <= minute_of(clock(tab)) - (9 * 60 + left.now / 5) <= 5
  }
}

test "a day that stops for the help, or for looking away, loses nothing" {
  tab = open_monday()
  tab.click("Open the park")
  wait_until(tab, "9:08 am")
  if each(false, true) {
    tab.hide()
    tab.show()
  } else {
    tab.click("How to play")
  }

  tab.reload()
  expect offer(tab) == ["Continue Monday, 9:08 am"]
}

test "what resuming forgot stays forgotten after a reload" {
  tab = open_monday_morning()
  tab.click("Go back")
  tab.click("Resume")
  tab.reload()
  tab.click("Continue Monday, 10:05 am")
  expect tab.is_disabled("Go forward")
}

test "a day that's been taken back to opening is kept, and one that never opened isn't" {
  tab = open_monday()
  tab.click("Choose a day")
  expect offer(tab) == []
  tab.click("Begin Monday")
  tab.click("Open the park")
  wait_until(tab, "9:10 am")
  tab.click("Go back")
  tab.reload()
  tab.click("Continue Monday, 9:00 am")
  tab.click("Go forward")
  expect clock(tab) == "9:10 am"
}

test "starting over or reaching closing clears the unfinished day" {
  set_time_limit(120s)
  tab = open_monday_morning()
  tab.reload()
  tab.click("Continue Monday, 10:20 am")
  if each(false, true) {
    tab.click("Start the day over")
    tab.click("Start over")
  } else {
    tab.click("Resume")
    finish_day(tab)
  }

  tab.reload()
  expect offer(tab) == []
}

const question = role(:dialog, "Forget your unfinished day?")

// Each of these asks, and declining changes nothing.
fn decline(tab: BrowserTab, targets: [Str]) {
  (screen, before) = (tab.screen(), saved(tab))
  for target in targets {
    tab.click(target)
    expect tab.is_visible(question)
    tab.click("Cancel")
    expect tab.screen() == screen and saved(tab) == before
  }
}

test "beginning any day asks before it forgets the unfinished one" {
  tab = open_monday_morning()
  tab.click("Choose a day")
  decline(tab, ["Begin Monday", css(".monday"), css(".tuesday"), css(".season")])
  tab.click(css(".tuesday"))
  expect tab.has_text(question, "Monday, 10:20 am, will be lost")
  tab.click("Forget it")
  expect clock(tab) == "8:00 am"
  tab.reload()
  expect offer(tab) == []
}

// All the evening's words, and some pixels of its chart and of each postcard.
fn evening(tab: BrowserTab) -> (Text, List<test_tabs.TestColor>) {
  wait(1s)
  var colors = List.filled_by(20, i => tab.color_at(chart, 80.0 + 50.0 * F64(i), 61.0))
  for card in 0..tab.count(css(".postcard")) {
    for x in [60.0, 180.0, 260.0] { colors.push(tab.color_at(css("#postcard-{card}"), x, 150.0)) }
  }

  (tab.screen(), colors)
}

test "a worse try, though it's later, costs neither the stars nor the kept evening" {
  set_time_limit(4m)
  tab = open_monday_evening()
  best = evening(tab)
  tab.click("Play it again")
  tab.click("Open the park")
  finish_day(tab)
  expect tab.is_visible("Monday: 0 of 3 wishes granted")
  tab.click(in_row("Pine Creek School", "Try this visit again"))
  expect clock(tab) == "10:40 am"
  tab.click("Hold Heron")
  tab.click("Resume")
  wait_until(tab, "11:43 am")
  tab.click("Release Heron")
  finish_day(tab)
  expect tab.is_visible("Monday: 2 of 3 wishes granted")
  expect granted_at(tab) == ["11:45 am.", "2:30 pm."]
  expect tab.has_text(css(".log"), "10 eruptions threw 14,298 barrels")
  tab.reload()
  expect stars(tab, "monday") == "3 of 3 stars" and offer(tab) == []
  expect tab.count("See the evening") == 1
  see_the_evening(tab, "Monday")
  expect evening(tab) == best
}

test "looking at a kept evening changes nothing, and each way out of it into a day asks" {
  set_time_limit(120s)
  tab = open_page(stored: after_monday())
  tab.store(:local, "day/monday", saved_monday([]))
  play_into_friday(tab)
  before = saved(tab)
  tab.click("Choose a day")
  see_the_evening(tab, "Monday")
  retry = in_row("Pine Creek School", "Try this visit again")
  decline(tab, ["Play it again", "On to Tuesday", retry, chart])
  tab.hide()
  tab.show()
  tab.click("Choose a day")
  expect saved(tab) == before and offer(tab) == ["Continue Friday, 12:44 pm"]

  see_the_evening(tab, "Monday")
  press_chart(tab, "11:00 am")
  tab.click("Forget it")
  tab.reload()
  expect offer(tab) == ["Continue Monday, 11:00 am"] and tab.count("See the evening") == 1
}

test "a day of open season comes back with its parties, and so does its evening" {
  set_time_limit(4m)
  tab = open_day(css(".season"))
  opening = tab.screen()
  tab.click("Open the park")
  for key in ["a", "d", "d", "a"] {
    tab.press(key)
    wait(7500ms)
  }

  tab.click("Pause")
  (stopped, shown) = (clock(tab), tab.texts(css("main")))
  tab.click("Go back")
  tab.click("Go back")
  (time, earlier) = (clock(tab), tab.screen())
  tab.reload()
  tab.click("Continue Open season, {time}")
  expect tab.screen() == earlier
  tab.click("Go forward")
  tab.click("Go forward")
  expect tab.texts(css("main")) == shown and clock(tab) == stopped
  tab.click("Resume")
  finish_day(tab)
  finished = evening(tab)
  tab.reload()
  see_the_evening(tab, "Open season")
  expect evening(tab) == finished
  tab.click("Play it again")
  expect tab.screen() == opening
}

test "stars from before evenings were kept stay, and don't keep an evening out" {
  set_time_limit(120s)
  tab = open_page()
  tab.store(:local, "records", `{"best":{"tuesday":4}}`)
  tab.store(:local, "muted", "true")
  tab.reload()
  expect stars(tab, "tuesday") == "4 of 4 stars" and tab.count("See the evening") == 0
  tab.click(css(".tuesday"))
  expect tab.attribute("Mute", "aria-pressed") == "true"
  tab.click("Open the park")
  finish_day(tab)
  tab.reload()
  expect stars(tab, "tuesday") == "4 of 4 stars"
  see_the_evening(tab, "Tuesday")
  expect tab.is_visible("Tuesday: 0 of 4 wishes granted")
}

fn warnings(tab: BrowserTab) -> List<Text> {
  tab.texts(css(".toast")).map(words => "{words.cut('.').0}")
}

test "an unfinished day that runs past closing is dropped alone, and that's said once" {
  set_time_limit(120s)
  tab = open_page(stored: after_monday())
  play_into_friday(tab)
  friday = tab.stored(:local, "day/unfinished") else panic("it's saved")
  damaged = friday.replace(`"holds":[`, `"holds":[` + "null,".repeat(2000))
  tab.store(:local, "day/unfinished", damaged, is_heard: each(true, false))
  tab.reload()
  expect warnings(tab) == ["Your unfinished day couldn't be read, so it was dropped"]
  expect offer(tab) == [] and stars(tab, "monday") == "3 of 3 stars"
  tab.reload()
  expect warnings(tab) == []
  see_the_evening(tab, "Monday")
  expect tab.is_visible("Monday: 3 of 3 wishes granted")
}

test "an evening that can't be read, or is another day's, is dropped alone" {
  tab = open_page(stored: after_monday())
  tab.store(:local, "day/tuesday", saved_monday([]))
  tab.store(:local, "day/open-season", `{"choice":`)
  tab.click("Begin Tuesday")
  tab.click("Choose a day")
  tab.click("Begin Tuesday")
  expect warnings(tab) == [
    "Tuesday's evening couldn't be read, so it was dropped",
    "Open season's evening couldn't be read, so it was dropped",
  ]
  expect tab.stored_keys(:local) == ["day/monday", "records"]
}

test "an idle tab deletes nothing, and says nothing of damage that has gone when it next looks" {
  tab = open_page(stored: after_monday())
  tab.store(:local, "day/monday", "damaged")
  expect tab.count("See the evening") == 0 and tab.stored(:local, "day/monday") == "damaged"
  tab.store(:local, "day/monday", none, is_heard: each(true, false))
  tab.click("Begin Tuesday")
  expect warnings(tab) == []
}

test "if the browser won't save, the page says so once, and has its days until it's reloaded" {
  set_time_limit(120s)
  tab = open_monday()
  tab.set_storage_full(true)
  tab.click("Open the park")
  wait_until(tab, "9:40 am")
  tab.click("Go back")
  expect warnings(tab) == ["This browser won't save"]
  for (width, height) in [(390, 750), (1280, 800)] {
    tab.resize(width, height)
    warning = tab.bounding_box(css(".toast"))
    expect not tab.bounding_boxes(css(".play :is(button, .clock, .tour)"))
      .any(box => box.overlaps(warning))
  }

  tab.click("Choose a day")
  tab.click("Continue Monday, 9:25 am")
  tab.click("Resume")
  finish_day(tab)
  tab.click("Choose a day")
  see_the_evening(tab, "Monday")
  expect tab.is_visible("Monday: 0 of 3 wishes granted") and warnings(tab).size == 1
  tab.reload()
  expect offer(tab) == [] and tab.count("See the evening") == 0
}

test "once the browser saves again, the warning goes and the day is kept" {
  tab = open_monday()
  tab.set_storage_full(true)
  tab.click("Open the park")
  wait_until(tab, "9:07 am")
  expect warnings(tab).size == 1
  tab.set_storage_full(false)
  wait_until(tab, "9:17 am")
  expect warnings(tab) == []
  tab.click("Pause")
  tab.reload()
  expect offer(tab) == ["Continue Monday, 9:17 am"]
}

// Another tab, in which a day is running.
fn play_elsewhere(day: Str) -> BrowserTab {
  tab = open_day(css(".{day}"))
  if tab.is_visible(question) { tab.click("Forget it") }
  tab.click("Open the park")
  tab
}

test "a tab that's left, hidden, started over or closed doesn't disturb the day played since" {
  set_time_limit(120s)
  first = open_monday_morning()
  second = play_elsewhere("tuesday")
  wait_until(second, "8:12 am")
  second.click("Pause")
  first.hide()
  first.show()
  first.click("Hold Heron")
  press_chart(first, "2:00 pm")
  if each(false, true) {
    first.click("Start the day over")
    first.click("Start over")
  }

  first.click("Choose a day")
  expect offer(first) == ["Continue Tuesday, 8:12 am"]
  first.close()
  second.reload()
  expect offer(second) == ["Continue Tuesday, 8:12 am"]
}

test "with two tabs running at once, the unfinished day is the one that was played last" {
  set_time_limit(120s)
  first = play_elsewhere("monday")
  second = play_elsewhere("tuesday")
  watcher = open_page()
  wait_until(first, "9:22 am")
  first.click("Pause")
  wait_until(second, "8:31 am")
  second.click("Pause")
  expect offer(watcher) == ["Continue Tuesday, 8:31 am"]
  first.click("Go back")
  expect offer(watcher) == ["Continue Monday, 9:07 am"]
}

test "a worse evening doesn't replace a better one that this tab never heard of" {
  set_time_limit(120s)
  tab = open_monday()
  tab.click("Open the park")
  better = saved_monday([(:wren, 0, 72)])
  tab.store(:local, "day/monday", better, is_heard: false)
  tab.store(:local, "records", `{"best":{"monday":3}}`, is_heard: false)
  finish_day(tab)
  expect tab.is_visible("Monday: 0 of 3 wishes granted")
  tab.click("Choose a day")
  expect tab.stored(:local, "day/monday") == better and stars(tab, "monday") == "3 of 3 stars"
}

test "two tabs that close the same Monday together keep the better evening" {
  set_time_limit(120s)
  better = continue_from(saved_monday([(:wren, 0, 72)], minutes: 350))
  worse = continue_from(saved_monday([], minutes: 350))
  for tab in each([better, worse], [worse, better]) {
    tab.click("Resume")
    wait(250ms)
  }

  wait(5s)
  expect worse.is_visible("Monday: 0 of 3 wishes granted")
  worse.reload()
  expect offer(worse) == []
  see_the_evening(worse, "Monday")
  expect worse.is_visible("Monday: 3 of 3 wishes granted")
}

test "beginning a day asks about an unfinished one that this tab never heard of" {
  tab = open_monday_morning()
  monday = tab.stored(:local, "day/unfinished")
  tab.store(:local, "day/unfinished", none)
  tab.click("Choose a day")
  expect offer(tab) == []
  tab.store(:local, "day/unfinished", monday, is_heard: false)
  tab.click(css(".tuesday"))
  expect tab.is_visible(question)
}

test "a worse try doesn't cost the stars or the evening that the browser wouldn't save" {
  set_time_limit(120s)
  tab = continue_from(saved_monday([(:wren, 0, 72)], minutes: 355))
  tab.set_storage_full(true)
  tab.click("Resume")
  wait(2s)
  press_chart(tab, "9:00 am")
  tab.set_storage_full(each(false, true))
  tab.click("Open the park")
  finish_day(tab)
  expect tab.is_visible("Monday: 0 of 3 wishes granted")
  tab.click("Choose a day")
  expect stars(tab, "monday") == "3 of 3 stars"
  see_the_evening(tab, "Monday")
  expect tab.is_visible("Monday: 3 of 3 wishes granted")
}

test "a worse try at a day of open season spares its evening, and a new day replaces it" {
  set_time_limit(4m)
  tab = continue_from(saved_day(:open_season(1), [(:wren, 0, 100)], 475))
  tab.click("Resume")
  wait(2s)
  best = tab.screen()
  expect tab.is_visible("Open season: 1 of 4 wishes granted")
  if each(false, true) { tab.click("Play it again") } else { press_chart(tab, "9:00 am") }
  tab.click("Open the park")
  finish_day(tab)
  expect tab.is_visible("Open season: 0 of 4 wishes granted")
  tab.click("Choose a day")
  see_the_evening(tab, "Open season")
  expect tab.screen() == best
  tab.reload()
  see_the_evening(tab, "Open season")
  expect tab.screen() == best

  tab.click("A new day")
  parties = tab.texts(css("aside .party")).map(party => "{party.cut(',').0}")
  tab.click("Open the park")
  finish_day(tab)
  tab.reload()
  see_the_evening(tab, "Open season")
  expect tab.is_visible("Open season: 0 of {parties.size} wishes granted")
  expect parties.all(name => tab.has_text(css(".log"), name))
    and not parties.all(name => best.contains(name))
}

// What's saved for a day of open season, with each hold in turn for so many ticks.
fn season_text(seed: Int, stretches: [(Str, Int)], now: Int) -> Text {
  holds = stretches.flat_map(((held, ticks)) => List.filled(ticks, "{held}")).join(",")
  "\{\"choice\":\{\"open_season\":{seed}},\"holds\":[{holds}],\"now\":{now}}"
}

// Both of these seeds would deal other parties if the rehearsal looked ahead for both together.
test "days of open season that were kept long ago open as they always have" {
  set_time_limit(120s)
  evening_text =
    season_text(0, [(`"wren"`, 310), ("null", 740), (`"heron"`, 500), ("null", 850)], 2400)
  day_text = season_text(5, [("null", 500), (`"wren"`, 320), ("null", 780)], 1500)
  tab = open_page(device: :phone, stored: [
    ("day/open-season", evening_text),
    ("day/unfinished", day_text),
  ])
  see_the_evening(tab, "Open season")
  expect tab.texts(css(".log li", showing: "came for")) == [
    "12:00 pm The Choral Society came for Wren at 29 m. Got it at 12:02 pm.",
    "1:30 pm The Petrov cousins came for both together. Saw only Wren at 7 m. They weren't up together.",
    "4:30 pm The Night Nurses came for Wren at 26 m. Saw only Heron at 16 m and Wren at 20 m. Closest: Wren at 5:06 pm, 20 m, which is 6 m short.",
    "5:40 pm A wedding party came for Heron at 40 m. Saw only Heron at 31 m and Wren at 20 m. Closest: Heron at 5:47 pm, 31 m, which is 9 m short.",
  ]
  expect tab.texts(css(".ledger dd"))
    == ["8,100", "50,100", "3,985", "2,976", "1,640", "8,919", "13,115", "27,565"]
  tab.click("Choose a day")
  tab.click("Continue Open season, 5:00 pm")
  expect tab.texts(css("aside .tour")) == [
    "Wren at 26 m Cedar Hill School, 2:40 pm Granted at 2:44 pm",
    "Heron at 37 m A wedding party, 4:15 pm Left without their wish. Closest: Heron at 4:19 pm, 31 m, which is 6 m short.",
    "Wren at 32 m The Mapmakers, 5:40 pm Due in 40 min",
    "Wren at 31 m The Chess Club, 7:05 pm Due in 2 h 5 min",
  ]
  expect tab.texts(css(".ledger dd"))
    == ["8,100", "24,600", "3,990", "2,976", "1,741", "7,484", "7,539", "8,970"]
}
