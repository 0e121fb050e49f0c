// Two tabs that share what the browser keeps.
import test_tabs { BrowserTab, css, wait }
import ./helpers {
  continue_from, finish_day, forget_question, offer, open_day, open_monday, open_monday_morning,
  open_page, press_chart, saved_monday, see_the_evening, stars, wait_until,
}

with test_tabs

// Another tab, in which a day is running.
fn play_elsewhere(day: Str) -> BrowserTab {
  tab = open_day(css(".{day}"))
  if tab.is_visible(forget_question) { tab.click("Forget it") }
  tab.click("Open the park")
  tab
}

test "a tab that's left, hidden, started over or closed doesn't disturb the day played since" {
  set_time_limit(120s)
  first = open_monday_morning()
  second = play_elsewhere("tuesday")
  wait_until(second, "8:12 am")
  second.click("Pause")
  first.hide()
  first.show()
  first.click("Hold Heron")
  press_chart(first, "2:00 pm")
  if each(false, true) {
    first.click("Start the day over")
    first.click("Start over")
  }

  first.click("Choose a day")
  expect offer(first) == ["Continue Tuesday, 8:12 am"]
  first.close()
  second.reload()
  expect offer(second) == ["Continue Tuesday, 8:12 am"]
}

test "with two tabs running at once, the unfinished day is the one that was played last" {
  set_time_limit(120s)
  first = play_elsewhere("monday")
  second = play_elsewhere("tuesday")
  watcher = open_page()
  wait_until(first, "9:22 am")
  first.click("Pause")
  wait_until(second, "8:31 am")
  second.click("Pause")
  expect offer(watcher) == ["Continue Tuesday, 8:31 am"]
  first.click("Go back")
  expect offer(watcher) == ["Continue Monday, 9:07 am"]
}

test "a worse evening doesn't replace a better one that this tab never heard of" {
  set_time_limit(120s)
  tab = open_monday()
  tab.click("Open the park")
  better = saved_monday([(:wren, 0, 72)])
  tab.store(:local, "day/monday", better, is_heard: false)
  tab.store(:local, "records", `{"best":{"monday":3}}`, is_heard: false)
  finish_day(tab)
  expect tab.is_visible("Monday: 0 of 3 wishes granted")
  tab.click("Choose a day")
  expect tab.stored(:local, "day/monday") == better and stars(tab, "monday") == "3 of 3 stars"
}

test "two tabs that close the same Monday together keep the better evening" {
  set_time_limit(120s)
  better = continue_from(saved_monday([(:wren, 0, 72)], minutes: 350))
  worse = continue_from(saved_monday([], minutes: 350))
  for tab in each([better, worse], [worse, better]) {
    tab.click("Resume")
    wait(250ms)
  }

  wait(5s)
  expect worse.is_visible("Monday: 0 of 3 wishes granted")
  worse.reload()
  expect offer(worse) == []
  see_the_evening(worse, "Monday")
  expect worse.is_visible("Monday: 3 of 3 wishes granted")
}
