import test_tabs { wait }
import ./helpers { clock, open_monday, wait_until }

with test_tabs

test "the clock stands still until the park opens, and then an hour takes fifteen seconds" {
  tab = open_monday()
  wait(5s)
  expect clock(tab) == "9:00 am"
  tab.click("Open the park")
  wait_until(tab, "9:01 am")
  wait(15s)
  expect clock(tab) == "10:01 am"
}

test "pausing stops the day, and so does looking away" {
  tab = open_monday()
  tab.click("Open the park")
  wait_until(tab, "9:10 am")
  tab.click("Pause")
  wait(5s)
  expect clock(tab) == "9:10 am"
  tab.click("Resume")
  wait_until(tab, "9:20 am")
  tab.hide()
  tab.show()
  wait(5s)
  expect clock(tab) == "9:20 am" and tab.is_visible("Resume")
}
