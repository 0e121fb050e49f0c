import test_tabs { BrowserTab, wait }
import ./helpers { clock, open_monday, wait_until }
import ./speakers { Speakers, Tune }

with test_tabs, Speakers = SilentSpeakers {}

data SilentSpeakers {}

SilentSpeakers is Speakers {
  fn turn_on(self) {}

  fn set_noise(self, _hiss: F64, _rumble: F64) {}

  fn play(self, _tune: Tune) {}
}

// The kinds of sound that the page has asked for.
fn heard() -> List<Text> {
  var sounds: List<Text> = []
  if Speakers.set_noise.calls.any(call => call.args.rumble != 0.0) { sounds.push("rumble") }
  if Speakers.set_noise.calls.any(call => call.args.hiss != 0.0) { sounds.push("hiss") }
  sounds + Speakers.play.calls.map(call => "{call.args.tune.name}")
}

fn is_noise_off() -> Bool {
  Speakers.set_noise.calls.last() is some(call)
    and call.args.hiss == 0.0
    and call.args.rumble == 0.0
}

fn grant_the_first_wish(tab: BrowserTab) {
  tab.click("Hold Wren")
  tab.click("Open the park")
  wait_until(tab, "10:12 am")
  tab.click("Release Wren")
  wait_until(tab, "10:15 am")
  expect tab.is_visible("1 of 3 granted")
}

test "a held vent rumbles, a plume hisses, a party sounds its horn and a wish chimes" {
  grant_the_first_wish(open_monday())
  expect heard() == ["rumble", "hiss", "horn", "chime"] and not Speakers.turn_on.calls.is_empty()
}

test "muted, the same play is silent" {
  tab = open_monday()
  tab.click("Mute")
  grant_the_first_wish(tab)
  expect heard() == []
}

test "Mute or Pause stops the noise that's going, until it's pressed again" {
  tab = open_monday()
  tab.click("Hold Wren")
  tab.click("Open the park")

  // Heron is erupting by now, and Wren is straining.
  wait_until(tab, "9:57 am")
  for key in ["m", "p"] {
    expect not is_noise_off()
    tab.press(key)
    wait(250ms)
    expect is_noise_off()
    tab.press(key)
  }

  expect not is_noise_off()
}

test "moving the clock past an arrival and a wish is silent, and so is resuming after it" {
  set_time_limit(120s)
  tab = open_monday()
  grant_the_first_wish(tab)
  wait_until(tab, "11:45 am")
  tunes = Speakers.play.calls.size
  for key in List.filled(8, "b") + List.filled(8, "n") {
    tab.press(key)
    wait(250ms)
    expect is_noise_off()
  }

  expect clock(tab) == "11:45 am"
  tab.press("p")
  wait_until(tab, "11:47 am")
  expect tunes == 3 and Speakers.play.calls.size == tunes
}
