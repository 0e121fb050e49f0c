// A day that can be gone back in. Nothing is ever run backward: an earlier moment is played again
// from opening, so what came after it can't leave a trace.
import ./day { Day }
import ./geyser { Geyser }

// `day` goes up to the clock. After going back, `remembered` is the day as far as it was played.
pub type Attempt { pub readonly day: Day, remembered: Day? = none }
  claim if @remembered is some(whole) {
    whole.weather == @day.weather
      and whole.length == @day.length
      and @day.now() <= whole.now()
      and @day.holds == whole.holds[..@day.now()]
  }

pub fn Attempt.new(day: Day) -> Attempt {
  claim result.day == day and result.whole() == day

  Attempt { day }
}

// The day up to the furthest moment played.
pub fn Attempt.whole(self) -> read Day {
  if @remembered is some(whole) { whole } else { @day }
}

pub fn Attempt.furthest(self) -> Size { @whole().now() }

// The vent that was held just before the moment on the clock.
pub fn Attempt.last_held(self) -> Geyser? {
  claim result == if @day.now() == 0 { none } else { @whole().holds[@day.now() - 1] }

  @day.holds.last() else none
}

pub fn Attempt.go_to(edit self, tick: Int) {
  // The clock stops at opening, and at the furthest moment played.
  claim @day.now() == max(0, min(tick, old @furthest()))

  // Moving forgets nothing.
  claim @whole() == (old self).whole()

  // The day is what playing straight through to that moment gives.
  claim @day.weather == old @day.weather and @day.length == old @day.length
  claim @day.holds == @whole().holds[..@day.now()] and @day.film == @whole().film[..@day.now()]

  now = tick.clamp(0, @furthest())
  if @remembered is none { @remembered = @day }
  @day = Day.played(@day.weather, @day.length, @whole().holds[..now])
}

pub fn Attempt.forget_the_rest(edit self) {
  claim @day == old @day and @whole() == @day

  @remembered = none
}

pub fn Attempt.step(edit self, held: Geyser?) {
  claim @day.weather == old @day.weather and @day.length == old @day.length
  claim @day.holds == if old @day.is_over() { old @day.holds } else { old @day.holds + [held] }

  // Nothing that was undone is left.
  claim @whole() == @day

  @forget_the_rest()
  @day.step(held)
}
