// When the unfinished day is saved, and when it's cleared.
import test_tabs { wait }
import ./helpers {
  clock, finish_day, held_vents, minute_of, offer, open_day, open_monday, open_monday_morning,
  totals, wait_until,
}
import ./rules/kept { read_day }

with test_tabs

test "a paused day comes back after closing the page, with its later part and the hand of that moment" {
  tab = open_monday_morning()
  tab.click("Go back")
  screen = tab.screen()
  tab.click("Hold Heron")
  tab.close()
  later = open_day("Continue Monday, 10:05 am")
  wait(2s)
  expect later.screen() == screen and held_vents(later) == ["Wren"]
  later.click("Go forward")
  expect clock(later) == "10:20 am" and totals(later) == ["13,650", "13,650"]
}

test "a running day is never saved more than five minutes behind, even at fast forward" {
  tab = open_monday()
  if each(false, true) { tab.click("Fast forward") }
  tab.click("Open the park")
  wait(2s)
  for _ in 0..12 {
    wait(250ms)

    // This is what would be left if the page were killed, with no chance to save.
    left =
      read_day(:unfinished, tab.stored(:local, "day/unfinished") else "") else panic("it's saved")
    expect 0 <= minute_of(clock(tab)) - (9 * 60 + left.now / 5) <= 5
  }
}

test "a day that stops for the help, or for looking away, loses nothing" {
  tab = open_monday()
  tab.click("Open the park")
  wait_until(tab, "9:08 am")
  if each(false, true) {
    tab.hide()
    tab.show()
  } else {
    tab.click("How to play")
  }

  tab.reload()
  expect offer(tab) == ["Continue Monday, 9:08 am"]
}

test "what resuming forgot stays forgotten after a reload" {
  tab = open_monday_morning()
  tab.click("Go back")
  tab.click("Resume")
  tab.reload()
  tab.click("Continue Monday, 10:05 am")
  expect tab.is_disabled("Go forward")
}

test "a day that's been taken back to opening is kept, and one that never opened isn't" {
  tab = open_monday()
  tab.click("Choose a day")
  expect offer(tab) == []
  tab.click("Begin Monday")
  tab.click("Open the park")
  wait_until(tab, "9:10 am")
  tab.click("Go back")
  tab.reload()
  tab.click("Continue Monday, 9:00 am")
  tab.click("Go forward")
  expect clock(tab) == "9:10 am"
}

test "starting over or reaching closing clears the unfinished day" {
  set_time_limit(120s)
  tab = open_monday_morning()
  tab.reload()
  tab.click("Continue Monday, 10:20 am")
  if each(false, true) {
    tab.click("Start the day over")
    tab.click("Start over")
  } else {
    tab.click("Resume")
    finish_day(tab)
  }

  tab.reload()
  expect offer(tab) == []
}
