// The day that's being played, and the clock that drives it.
import browser
import ./hand
import ./records
import ./rules/attempt { Attempt }
import ./rules/chart_press { Move }
import ./rules/day { Day, ticks_per_minute }
import ./rules/forecast { forecast, height_if_released }
import ./rules/kept { Choice, KeptDay, Place }
import ./rules/season { seeds }
import ./shelf

// At this rate an hour in the park takes fifteen seconds.
const ticks_per_second = 20.0
const fast_forward = 3.0

// After a longer gap between frames, the day falls behind and doesn't leap.
const longest_frame = 0.25

// How far Go back and Go forward move the clock.
const stride = 15 * ticks_per_minute

// A running day is saved this often.
const saving_interval = 5 * ticks_per_minute

pub type Screen = week | play | evening

pub var screen = Screen.week

pub var choice = Choice.weekday(:monday)
pub var plan = @choice.plan()
pub var attempt = Attempt(Day(@plan.weather, @plan.length))
pub var is_running = false
pub var is_fast = false

// The part of the next tick that has already passed.
var partial_tick = 0.0

// The day as this tab last saved or opened it.
var last_kept: KeptDay? = none

// Where things stood before a finger on the chart began to move the clock. Moving forgets nothing,
// so this and the hand are all that it takes to put the day back.
data Bookmark { now: Int, partial_tick: F64 }

var before_drag: Bookmark? = none

pub live day = @attempt.day
pub live granted = @plan.granted(@day.film)
pub live ahead = forecast(@day, hand.held)

pub live promised_height = if hand.held is some(geyser) {
  height_if_released(@day, geyser)
} else {
  none
}

pub live clock = @plan.clock(@day.now())
pub live can_go_back = @day.now() > 0
pub live can_go_forward = @day.now() < @attempt.furthest()

// The latest frame of the film, and the part of a tick since it was taken.
pub fn tick_showing() -> F64 { F64(@day.now()) - 1.0 + @partial_tick }

pub fn pause_or_resume() {
  @is_running = not @is_running
  if @is_running { @attempt.forget_the_rest() }
  keep_day()
}

pub fn go_back() {
  if @can_go_back { go_to(@day.now() - stride) }
}

pub fn go_forward() {
  if @can_go_forward { go_to(@day.now() + stride) }
}

pub fn obey(move: Move) {
  match move {
    :go_to(tick) => go_to(tick)
    :drag_to(tick) => drag_to(tick)
    :finish_drag => finish_drag()
    :undo_drag => undo_drag()
  }
}

fn go_to(tick: Int) {
  stand_by()
  from = @day.now()
  @attempt.go_to(tick)
  rest_hand()
  arrive_from(from)
}

fn arrive_from(tick: Int) {
  if @day.is_over() { close_park() } else if @day.now() != tick { keep_day() }
}

// A finger may yet turn out to be scrolling or zooming. So until `finish_drag`, the move isn't
// saved, and doesn't close the park.
fn drag_to(tick: Int) {
  if @is_running { pause_or_resume() }
  if @before_drag is none {
    @before_drag = Bookmark { now: @day.now(), partial_tick: @partial_tick }
    hand.mark()
  }

  @attempt.go_to(tick)
  rest_hand()
}

fn finish_drag() {
  if @before_drag.take() is some(before) { arrive_from(before.now) }
}

fn undo_drag() {
  before = @before_drag.take() else return
  @attempt.go_to(before.now)
  @partial_tick = before.partial_tick
  hand.put_back()
}

fn rest_hand() {
  @partial_tick = 0.0
  hand.rest_on(@attempt.last_held())
}

// From the evening, back into its day.
pub fn return_to(tick: Int) {
  show(:play)
  @is_fast = false
  go_to(tick)
}

pub fn change_speed() { @is_fast = not @is_fast }

// For when the player's attention is somewhere else.
pub fn stand_by() {
  // A paused day has been saved already, and another tab may have played since.
  if @is_running { keep_day() }
  @is_running = false
  hand.interrupt()
}

fn keep_day() {
  // Resuming, or any other move that's saved, goes on from where a finger has dragged the clock.
  @before_drag = none
  kept = KeptDay.of(@choice, @attempt)
  if kept.place() != :unfinished { return forget_day() }
  shelf.keep_unfinished(kept)
  @last_kept = kept
}

fn forget_day() {
  if @last_kept.take() is some(kept) { shelf.forget_unfinished(kept) }
}

pub fn deal() -> Choice { :open_season(Random.below(seeds)) }

pub fn begin(chosen: Choice) {
  @choice = chosen
  @plan = chosen.plan()
  play_again()
}

// Shows a kept day where it was left, and saves nothing.
pub fn open(place: Place) {
  shelf.read_again()
  kept = shelf.day_in(place) else return
  (@choice, @plan) = (kept.choice, kept.choice.plan())
  (@attempt, @last_kept, @is_fast) = (kept.reopen(@plan), kept, false)
  rest_hand()
  show(if @day.is_over() { :evening } else { :play })
}

pub fn leave() {
  stand_by()
  show(:week)
}

fn show(next: Screen) {
  (@screen, @before_drag) = (next, none)
  window.scroll_to(0, 0)
}

fn close_park() {
  stand_by()
  forget_day()
  if @choice is :weekday(weekday) { records.note(weekday, @granted) }
  shelf.keep_evening(KeptDay.of(@choice, @attempt))
  show(:evening)
}

pub fn play_again() {
  forget_day()
  show(:play)
  @attempt = Attempt(Day(@plan.weather, @plan.length))
  (@is_running, @is_fast) = (false, false)
  rest_hand()
}

task keep_time {
  run while @is_running

  var last_frame = await Window.next_frame()
  loop {
    now = await Window.next_frame()
    speed = if @is_fast { fast_forward } else { 1.0 }
    @partial_tick += min((now - last_frame) / 1000.0, longest_frame) * ticks_per_second * speed
    last_frame = now
    from = @day.now()
    while @partial_tick >= 1.0 {
      @partial_tick -= 1.0
      @attempt.step(hand.held)
    }

    if @day.is_over() {
      close_park()
    } else if @day.now() / saving_interval != from / saving_interval {
      keep_day()
    }
  }
}

task pause_when_away {
  loop {
    await Window.wait_for(["blur", "visibilitychange"])
    stand_by()
  }
}
