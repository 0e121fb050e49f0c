import test_tabs { BrowserTab, css, open_tab, wait }

// A tab on Monday, before the park has opened. It draws one frame for each minute in the park.
pub fn open_monday() -> BrowserTab {
  tab = open_tab("/")
  tab.set_frame_rate(4)
  tab
}

pub fn clock(tab: BrowserTab) -> Text { tab.texts(css(".clock")).join("") }

pub fn wait_until(tab: BrowserTab, time: Str) {
  for _ in 0..2000 {
    if clock(tab) == time { return }
    wait(250ms)
  }

  panic("the clock never showed {time}")
}
