// The day that's being played, and the clock that drives it.
import browser
import ./records
import ./rules/attempt { Attempt }
import ./rules/day { Day, ticks_per_minute }
import ./rules/forecast { forecast, height_if_released }
import ./rules/geyser { Geyser }
import ./rules/grip { Grip }
import ./rules/season { open_season }
import ./rules/week { Plan, Weekday }

// At this rate an hour in the park takes fifteen seconds.
const ticks_per_second = 20.0
const fast_forward = 3.0

// After a longer gap between frames, the day falls behind and doesn't leap.
const longest_frame = 0.25

// How far Go back and Go forward move the clock.
const stride = 15 * ticks_per_minute

pub type Screen = week | play | evening

pub var screen = Screen.week

// This is none in open season, for which no record is kept.
pub var weekday: Weekday? = none
pub var plan = Weekday.monday.plan()
pub var attempt = Attempt(Day(@plan.weather, @plan.length))
pub var is_running = false
pub var is_fast = false
var grip = Grip.open

// The part of the next tick that has already passed.
var partial_tick = 0.0

pub live day = @attempt.day
pub live held = @grip.held()
pub live granted = @plan.granted(@day.film)
pub live ahead = forecast(@day, @held)

pub live promised_height = if @held is some(geyser) {
  height_if_released(@day, geyser)
} else {
  none
}

pub live clock = @plan.clock(@day.now())
pub live can_go_back = @day.now() > 0
pub live can_go_forward = @day.now() < @attempt.furthest()

// The latest frame of the film, and the part of a tick since it was taken.
pub fn tick_showing() -> F64 { F64(@day.now()) - 1.0 + @partial_tick }

pub fn pause_or_resume() {
  @is_running = not @is_running
  if @is_running { @attempt.forget_the_rest() }
}

pub fn go_back() {
  if @can_go_back { go_to(@day.now() - stride) }
}

pub fn go_forward() {
  if @can_go_forward { go_to(@day.now() + stride) }
}

pub fn go_to(tick: Int) {
  @attempt.go_to(tick)
  (@is_running, @grip, @partial_tick) = (false, Grip.resting_on(@attempt.last_held()), 0.0)
  if @day.is_over() { close_park() }
}

// From the evening, back into its day.
pub fn return_to(tick: Int) {
  show(:play)
  @is_fast = false
  go_to(tick)
}

pub fn change_speed() { @is_fast = not @is_fast }

// For when the player's attention is somewhere else.
pub fn stand_by() {
  @is_running = false
  @grip = @grip.interrupt()
}

pub fn begin(chosen: Weekday) {
  @weekday = chosen
  @plan = chosen.plan()
  play_again()
}

pub fn begin_open_season() {
  @weekday = none
  @plan = open_season(Random.below(1_000_000_000)).plan
  play_again()
}

pub fn leave() {
  stand_by()
  show(:week)
}

fn show(next: Screen) {
  @screen = next
  window.scroll_to(0, 0)
}

fn close_park() {
  stand_by()
  if @weekday is some(weekday) { records.note(weekday, @granted) }
  show(:evening)
}

pub fn play_again() {
  show(:play)
  @attempt = Attempt(Day(@plan.weather, @plan.length))
  (@is_running, @is_fast, @grip, @partial_tick) = (false, false, Grip.open, 0.0)
}

pub fn press_pointer(geyser: Geyser, event: PointerEvent) {
  if event.button == 0 {
    @grip = @grip.press(geyser, :pointer(event.id), event.time_stamp)
  }
}

pub fn lift_pointer(event: PointerEvent) {
  @grip = @grip.lift(:pointer(event.id), event.time_stamp)
}

pub fn cancel_pointer(event: PointerEvent) { @grip = @grip.cancel(:pointer(event.id)) }

pub fn press_key(event: KeyEvent) {
  geyser = vent_of_key(event.key.lower_ascii()) else return
  if event.ctrl or event.alt or event.meta { return }
  event.prevent_default()
  if not event.repeat {
    @grip = @grip.press(geyser, :keyboard(event.code), event.time_stamp)
  }
}

pub fn lift_key(event: KeyEvent) { @grip = @grip.lift(:keyboard(event.code), event.time_stamp) }

table vent_of_key(name: Str) -> Geyser? {
  "a" or "arrowleft"  => Geyser.heron
  "d" or "arrowright" => Geyser.wren
  else                => none
}

pub fn toggle(geyser: Geyser) { @grip = @grip.toggle(geyser) }

task keep_time {
  run while @is_running

  var last_frame = await Window.next_frame()
  loop {
    now = await Window.next_frame()
    speed = if @is_fast { fast_forward } else { 1.0 }
    @partial_tick += min((now - last_frame) / 1000.0, longest_frame) * ticks_per_second * speed
    last_frame = now
    while @partial_tick >= 1.0 {
      @partial_tick -= 1.0
      @attempt.step(@held)
    }

    if @day.is_over() { close_park() }
  }
}

task pause_when_away {
  loop {
    await Window.wait_for(["blur", "visibilitychange"])
    stand_by()
  }
}
