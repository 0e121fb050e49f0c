// The clock that drives the day: running it, pausing it and moving it.
import ./game
import ./hand
import ./rules/chart_press { Move }
import ./rules/day { ticks_per_minute }
import ./saving
import ./screens

// At this rate an hour in the park takes fifteen seconds.
const ticks_per_second = 20.0
const fast_forward = 3.0

// After a longer gap between frames, the day falls behind and doesn't leap.
const longest_frame = 0.25

// How far Go back and Go forward move the clock.
const stride = 15 * ticks_per_minute

// A running day is saved this often.
const saving_interval = 5 * ticks_per_minute

// A dragged clock remembers where it stood before, and the hand has a mark from then. Moving
// forgets nothing, so that's all that it takes to put the day back. Whatever else sets the clock
// going or standing goes on from where it has been dragged to.
type Motion = paused | running | dragged(from: Int, partial_tick: F64)

var motion = Motion.paused
pub var is_fast = false

// The part of the next tick that has already passed.
var partial_tick = 0.0

pub live is_running = @motion == :running
pub live can_go_back = game.day.now() > 0
pub live can_go_forward = game.day.now() < game.attempt.furthest()

// The latest frame of the film, and the part of a tick since it was taken.
pub fn tick_showing() -> F64 { F64(game.day.now()) - 1.0 + @partial_tick }

// Paused at the usual speed, with the hand where the day's record has it.
pub fn reset() {
  (@motion, @is_fast) = (:paused, false)
  rest_hand()
}

pub fn pause_or_resume() {
  @motion = if @is_running { :paused } else { :running }
  if @is_running { game.forget_the_rest() }
  saving.keep_day()
}

pub fn change_speed() { @is_fast = not @is_fast }

// For when the player's attention is somewhere else.
pub fn stand_by() {
  pause()
  hand.interrupt()
}

// A day that isn't running isn't saved again, since another tab may have played since.
fn pause() {
  if @is_running { pause_or_resume() }
}

pub fn go_back() {
  if @can_go_back { go_to(game.day.now() - stride) }
}

pub fn go_forward() {
  if @can_go_forward { go_to(game.day.now() + stride) }
}

pub fn go_to(tick: Int) {
  stand_by()
  from = game.day.now()
  move_to(tick)
  arrive_from(from)
}

pub fn obey(move: Move) {
  match move {
    :go_to(tick) => go_to(tick)
    :drag_to(tick) => drag_to(tick)
    :finish_drag => finish_drag()
    :undo_drag => undo_drag()
  }
}

// Until the drag is finished, the move isn't saved, and doesn't close the park.
fn drag_to(tick: Int) {
  pause()
  if @motion == :paused {
    @motion = :dragged(game.day.now(), @partial_tick)
    hand.mark()
  }

  move_to(tick)
}

fn finish_drag() {
  :dragged(from, _) = @motion else return
  @motion = :paused
  arrive_from(from)
}

fn undo_drag() {
  :dragged(from, part) = @motion else return
  (@motion, @partial_tick) = (:paused, part)
  game.go_to(from)
  hand.put_back()
}

fn move_to(tick: Int) {
  game.go_to(tick)
  rest_hand()
}

fn rest_hand() {
  @partial_tick = 0.0
  hand.rest_on(game.attempt.last_held())
}

fn arrive_from(tick: Int) {
  if game.day.is_over() { return close_park() }
  if game.day.now() == tick { return }
  @motion = :paused
  saving.keep_day()
}

fn close_park() {
  @motion = :paused
  hand.interrupt()
  saving.keep_evening()
  screens.show(:evening)
}

task keep_time {
  run while @is_running

  var last_frame = await Window.next_frame()
  loop {
    now = await Window.next_frame()
    speed = if @is_fast { fast_forward } else { 1.0 }
    @partial_tick += min((now - last_frame) / 1000.0, longest_frame) * ticks_per_second * speed
    last_frame = now
    from = game.day.now()
    while @partial_tick >= 1.0 {
      @partial_tick -= 1.0
      game.step()
    }

    if game.day.is_over() {
      close_park()
    } else if game.day.now() / saving_interval != from / saving_interval {
      saving.keep_day()
    }
  }
}

task pause_when_away {
  loop {
    await Window.wait_for(["blur", "visibilitychange"])
    stand_by()
  }
}
