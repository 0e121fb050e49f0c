// All that's needed to paint the park above ground at one moment, whether now or for a postcard.
import ../rules/day { Day, ticks_per_minute }
import ../rules/geyser { Geyser }
import ../rules/tour { Tour }
import ../rules/week { Plan }
import ../rules/wish { Frame }
import ./spirit { Pose }

// `tick` is the frame of the film that's showing, and its fraction is how long it has shown for.
// `seconds` moves the things that don't stop when the day is paused.
pub data Shot { plan: read Plan, film: [Frame], tick: F64, seconds: F64, pose: Pose }

// The park as it was at a tick that has passed.
pub fn Shot.recorded(plan: Plan, day: Day, tick: Int) -> Shot {
  require 0 <= tick < day.now()
  claim result.film == day.film
  claim every geyser: Geyser { result.is_open(geyser) == (day.holds[tick] != geyser) }

  var pose = Pose {}
  if day.holds[tick] is some(held) { pose.reach.of(held) = 1.0 }
  Shot { plan, film: day.film, tick: F64(tick) + 0.5, seconds: F64(tick), pose }
}

pub fn Shot.is_open(self, geyser: Geyser) -> Bool { @pose.reach.of(geyser) < 0.5 }

pub fn Shot.frame_number(self) -> Int { @tick.floor().to_int_clamped(-1, 1_000_000) }

pub fn Shot.hour(self) -> F64 { (F64(@plan.opens) + @tick / F64(ticks_per_minute)) / 60.0 }

// Nothing was in the air before the film began.
pub fn Shot.meters(self, geyser: Geyser, frame_number: Int) -> Int {
  if @film.get(frame_number) is some(frame) { frame.of(geyser) } else { 0 }
}

pub fn Shot.has_granted(self, tour: Tour) -> Bool {
  tour.is_granted(@film[..(@frame_number() + 1).clamp(0, @film.size)])
}
