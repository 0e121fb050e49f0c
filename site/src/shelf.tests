// Kept days that are damaged, and a browser that won't save.
import test_tabs { BrowserTab, css, wait }
import ./helpers {
  after_monday, continue_from, finish_day, offer, open_monday, open_page, play_into_friday,
  press_chart, saved_monday, see_the_evening, stars, wait_until,
}

with test_tabs

fn warnings(tab: BrowserTab) -> List<Text> {
  tab.texts(css(".toast")).map(words => "{words.cut('.').0}")
}

test "an unfinished day that runs past closing is dropped alone, and that's said once" {
  set_time_limit(120s)
  tab = open_page(stored: after_monday())
  play_into_friday(tab)
  friday = tab.stored(:local, "day/unfinished") else panic("it's saved")
  damaged = friday.replace(`"holds":[`, `"holds":[` + "null,".repeat(2000))
  tab.store(:local, "day/unfinished", damaged, is_heard: each(true, false))
  tab.reload()
  expect warnings(tab) == ["Your unfinished day couldn't be read, so it was dropped"]
  expect offer(tab) == [] and stars(tab, "monday") == "3 of 3 stars"
  tab.reload()
  expect warnings(tab) == []
  see_the_evening(tab, "Monday")
  expect tab.is_visible("Monday: 3 of 3 wishes granted")
}

test "an evening that can't be read, or is another day's, is dropped alone" {
  tab = open_page(stored: after_monday())
  tab.store(:local, "day/tuesday", saved_monday([]))
  tab.store(:local, "day/open-season", `{"choice":`)
  tab.click("Begin Tuesday")
  tab.click("Choose a day")
  tab.click("Begin Tuesday")
  expect warnings(tab) == [
    "Tuesday's evening couldn't be read, so it was dropped",
    "Open season's evening couldn't be read, so it was dropped",
  ]
  expect tab.stored_keys(:local) == ["day/monday", "records"]
}

test "an idle tab deletes nothing, and says nothing of damage that has gone when it next looks" {
  tab = open_page(stored: after_monday())
  tab.store(:local, "day/monday", "damaged")
  expect tab.count("See the evening") == 0 and tab.stored(:local, "day/monday") == "damaged"
  tab.store(:local, "day/monday", none, is_heard: each(true, false))
  tab.click("Begin Tuesday")
  expect warnings(tab) == []
}

test "if the browser won't save, the page says so once, and has its days until it's reloaded" {
  set_time_limit(120s)
  tab = open_monday()
  tab.set_storage_full(true)
  tab.click("Open the park")
  wait_until(tab, "9:40 am")
  tab.click("Go back")
  expect warnings(tab) == ["This browser won't save"]
  for (width, height) in [(390, 750), (1280, 800)] {
    tab.resize(width, height)
    warning = tab.bounding_box(css(".toast"))
    expect not tab.bounding_boxes(css(".play :is(button, .clock, .tour)"))
      .any(box => box.overlaps(warning))
  }

  tab.click("Choose a day")
  tab.click("Continue Monday, 9:25 am")
  tab.click("Resume")
  finish_day(tab)
  tab.click("Choose a day")
  see_the_evening(tab, "Monday")
  expect tab.is_visible("Monday: 0 of 3 wishes granted") and warnings(tab).size == 1
  tab.reload()
  expect offer(tab) == [] and tab.count("See the evening") == 0
}

test "once the browser saves again, the warning goes and the day is kept" {
  tab = open_monday()
  tab.set_storage_full(true)
  tab.click("Open the park")
  wait_until(tab, "9:07 am")
  expect warnings(tab).size == 1
  tab.set_storage_full(false)
  wait_until(tab, "9:17 am")
  expect warnings(tab) == []
  tab.click("Pause")
  tab.reload()
  expect offer(tab) == ["Continue Monday, 9:17 am"]
}

test "a worse try doesn't cost the stars or the evening that the browser wouldn't save" {
  set_time_limit(120s)
  tab = continue_from(saved_monday([(:wren, 0, 72)], minutes: 355))
  tab.set_storage_full(true)
  tab.click("Resume")
  wait(2s)
  press_chart(tab, "9:00 am")
  tab.set_storage_full(each(false, true))
  tab.click("Open the park")
  finish_day(tab)
  expect tab.is_visible("Monday: 0 of 3 wishes granted")
  tab.click("Choose a day")
  expect stars(tab, "monday") == "3 of 3 stars"
  see_the_evening(tab, "Monday")
  expect tab.is_visible("Monday: 3 of 3 wishes granted")
}
