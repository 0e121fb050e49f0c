// Which screen is showing.
import browser

pub type Screen = week | play | evening

pub var current = Screen.week

pub fn show(next: Screen) {
  @current = next
  window.scroll_to(0, 0)
}
