import test_tabs { css, open_tab, wait }
import ../helpers { after_monday, clock, finish_day, open_monday, open_page, stars, wait_until }

with test_tabs

test "any day can be chosen, and keys do nothing until one is" {
  tab = open_page()
  expect tab.texts(css(".day b"))
    == ["Monday", "Tuesday", "Wednesday", "Thursday", "Friday", "Saturday", "Sunday", "Open season"]
  tab.press("p")
  tab.press("a")
  tab.click(css(".sunday"))
  wait(2s)
  expect clock(tab) == "4:00 pm"
    and tab.count(css("aside .tour")) == 6
    and tab.is_visible("Hold Heron")
  expect tab.has_text(css(".radio"), "The park stays open until midnight")
}

test "a day's stars are kept, and the next day is offered" {
  set_time_limit(120s)
  tab = open_monday()
  tab.click("Hold Wren")
  tab.click("Open the park")
  wait_until(tab, "10:15 am")
  tab.click("Release Wren")
  wait_until(tab, "10:40 am")
  tab.click("Hold Heron")
  finish_day(tab)
  tab.click("On to Tuesday")
  expect clock(tab) == "8:00 am"
    and tab.is_visible("0 of 4 granted")
    and tab.is_visible("Hold Heron")
  tab.reload()
  expect stars(tab, "monday") == "1 of 3 stars" and stars(tab, "tuesday") == "0 of 4 stars"
  expect tab.is_visible("Begin Tuesday")
}

test "Sunday is offered last, and after it a new day of open season" {
  set_time_limit(120s)
  tab = open_page()
  tab.store(
    :local,
    "records",
    `{"best":{"monday":3,"tuesday":0,"wednesday":1,"thursday":0,"friday":2,"saturday":0}}`,
  )
  tab.click("Begin Sunday")
  tab.click("Open the park")
  finish_day(tab)
  expect tab.texts(css(".evening > header button"))
    == ["Choose a day", "Play it again", "A new day"]
  tab.click("Choose a day")
  tab.click("Begin a new day")
  expect tab.has_text(css("h1"), "Open season") and tab.is_visible("Open the park")
}

test "a worse day doesn't replace a better one" {
  set_time_limit(120s)
  tab = open_monday()
  tab.store(:local, "records", `{"best":{"monday":2}}`)
  tab.click("Open the park")
  finish_day(tab)
  tab.click("Choose a day")
  expect stars(tab, "monday") == "2 of 3 stars"
}

test "a day that's left isn't asked about, stops, and isn't recorded" {
  tab = open_monday()
  tab.click("Open the park")
  wait_until(tab, "9:10 am")
  tab.click("Choose a day")
  wait(2s)
  expect tab.is_visible("Continue Monday, 9:10 am")
  expect tab.is_visible("Begin Monday") and tab.stored(:local, "records") is none
}

test "saved text that's damaged is treated as no record" {
  tab = open_tab("/")
  tab.store(:local, "records", `{"best":{"monday":-4}}`)
  tab.reload()
  expect stars(tab, "monday") == "0 of 3 stars" and tab.is_visible("Begin Monday")
}

test "open season deals a new day each time, and earns no stars" {
  set_time_limit(120s)
  tab = open_monday()
  tab.click("Choose a day")
  tab.click(css(".season"))
  parties = tab.texts(css(".party"))
  tab.click("Open the park")
  finish_day(tab)
  expect tab.is_visible("Open season: 0 of {parties.size} wishes granted")
  tab.click("A new day")
  expect tab.count(css("aside .party")) >= 4 and tab.texts(css(".party")) != parties
  expect tab.stored(:local, "records") is none
}

test "in any window, Continue fits its button, and the stars stand clear of See the evening" {
  tab = open_page(device: :phone, stored: after_monday())
  tab.store(:local, "day/unfinished", `{"choice":{"open_season":1},"holds":[null],"now":1}`)
  tab.store(
    :local,
    "day/saturday",
    `{"choice":{"weekday":"saturday"},"holds":[` + "null,".repeat(2399) + `null],"now":2400}`,
  )
  expect tab.is_visible("Continue Open season, 10:00 am") and tab.count("See the evening") == 2
  for width in [320, 360, 390, 800, 1280] {
    tab.resize(width, 750)
    expect not tab.overflows_horizontally(css("html"))
    expect not tab.overflows_horizontally(css(".begin.primary"))
    stars_box = tab.bounding_box(css(".saturday .stars"))
    expect stars_box.x + stars_box.width + 4.0 <= tab.bounding_boxes(css(".see"))[1].x
  }
}
