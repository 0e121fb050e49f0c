// The question that comes before an unfinished day is forgotten.
import test_tabs { BrowserTab, css, in_row }
import ../helpers {
  after_monday, chart, clock, forget_question, offer, open_monday_morning, open_page,
  play_into_friday, press_chart, saved, saved_monday, see_the_evening,
}

with test_tabs

// Each of these asks, and declining changes nothing.
fn decline(tab: BrowserTab, targets: [Str]) {
  (screen, before) = (tab.screen(), saved(tab))
  for target in targets {
    tab.click(target)
    expect tab.is_visible(forget_question)
    tab.click("Cancel")
    expect tab.screen() == screen and saved(tab) == before
  }
}

test "beginning any day asks before it forgets the unfinished one" {
  tab = open_monday_morning()
  tab.click("Choose a day")
  decline(tab, ["Begin Monday", css(".monday"), css(".tuesday"), css(".season")])
  tab.click(css(".tuesday"))
  expect tab.has_text(forget_question, "Monday, 10:20 am, will be lost")
  tab.click("Forget it")
  expect clock(tab) == "8:00 am"
  tab.reload()
  expect offer(tab) == []
}

test "looking at a kept evening changes nothing, and each way out of it into a day asks" {
  set_time_limit(120s)
  tab = open_page(stored: after_monday())
  tab.store(:local, "day/monday", saved_monday([]))
  play_into_friday(tab)
  before = saved(tab)
  tab.click("Choose a day")
  see_the_evening(tab, "Monday")
  retry = in_row("Pine Creek School", "Try this visit again")
  decline(tab, ["Play it again", "On to Tuesday", retry, chart])
  tab.hide()
  tab.show()
  tab.click("Choose a day")
  expect saved(tab) == before and offer(tab) == ["Continue Friday, 12:44 pm"]

  see_the_evening(tab, "Monday")
  press_chart(tab, "11:00 am")
  tab.click("Forget it")
  tab.reload()
  expect offer(tab) == ["Continue Monday, 11:00 am"] and tab.count("See the evening") == 1
}

test "beginning a day asks about an unfinished one that this tab never heard of" {
  tab = open_monday_morning()
  monday = tab.stored(:local, "day/unfinished")
  tab.store(:local, "day/unfinished", none)
  tab.click("Choose a day")
  expect offer(tab) == []
  tab.store(:local, "day/unfinished", monday, is_heard: false)
  tab.click(css(".tuesday"))
  expect tab.is_visible(forget_question)
}
