// What's coming, worked out by running a copy of the basin ahead of the day.
import ./basin { Basin }
import ./day { Day, plumes, replay, ticks_per_minute }
import ./geyser { Geyser }
import ./wish { Frame }

const horizon = 90 * ticks_per_minute

// A plume has reached its peak within this many ticks.
const rise = 12

// The ranger's guess at the frames that would follow the film if the hand stayed where it is. It
// uses the day's average weather, so it drifts from the truth the further ahead it looks.
pub fn forecast(day: Day, held: Geyser?) -> List<Frame> {
  // It covers the next 90 minutes, or up to closing.
  claim result.size == min(90 * ticks_per_minute, day.length - day.now())
  claim every i in 0..result.size { result[i] == plumes(on_average(day, held, i + 1)) }

  var basin = day.basin, frames: List<Frame> = []
  for ticks in 0..min(horizon, day.length - day.now()) {
    invariant frames.size == ticks and basin == on_average(day, held, ticks)
    invariant every i in 0..ticks { frames[i] == plumes(on_average(day, held, i + 1)) }

    basin.step(day.weather.average(), held)
    frames.push(plumes(basin))
  }

  frames
}

// The basin after some more ticks of average weather, with the same vent held.
spec fn on_average(day: Day, held: Geyser?, ticks: Int) -> Basin {
  if ticks <= 0 { return day.basin }
  on_average(day, held, ticks - 1).after(day.weather.average(), held)
}

// This is a promise and not a guess, so it uses the real weather. It's none if the geyser isn't
// ready to erupt, or if the day is over.
pub fn height_if_released(day: Day, geyser: Geyser) -> Int? {
  claim (result is none) == (day.is_over() or not day.basin.chambers.of(geyser).is_ready())

  spec end = min(day.now() + rise, day.length)
  claim if result is some(meters) {
    (every tick in day.now()..end { coming_plume(day, geyser, tick) <= meters })
      and any tick in day.now()..end { coming_plume(day, geyser, tick) == meters }
  }

  if day.is_over() or not day.basin.chambers.of(geyser).is_ready() { return none }
  var basin = day.basin, highest = 0
  for tick in day.now()..min(day.now() + rise, day.length) {
    invariant basin == left_alone(day, tick)
    invariant every past in day.now()..tick { coming_plume(day, geyser, past) <= highest }
    invariant if tick == day.now() {
      highest == 0
    } else {
      any past in day.now()..tick { coming_plume(day, geyser, past) == highest }
    }

    basin.step(day.weather.supply_at(tick), none)
    highest = max(highest, basin.chambers.of(geyser).plume)
  }

  highest
}

spec fn coming_plume(day: Day, geyser: Geyser, tick: Int) -> Int {
  left_alone(day, tick + 1).chambers.of(geyser).plume
}

// The basin as it will be at a later time, if nothing more is held.
spec fn left_alone(day: Day, until: Int) -> Basin {
  if until <= day.now() or until > day.length { return day.basin }
  left_alone(day, until - 1).after(day.weather.supply_at(until - 1), none)
}

// `later` is the same day, played on with the hand lifted while the plume rises. The tallest that
// its film shows is the height that was promised.
pub proof fn the_promise_is_kept(day: Day, geyser: Geyser, later: Day) {
  require later.weather == day.weather and later.length == day.length
  require later.now() == min(day.now() + rise, day.length)
  require later.holds[..day.now()] == day.holds
  require every tick in day.now()..later.now() { later.holds[tick] is none }

  claim if height_if_released(day, geyser) returns some(meters) {
    (every tick in day.now()..later.now() { later.film[tick].of(geyser) <= meters })
      and any tick in day.now()..later.now() { later.film[tick].of(geyser) == meters }
  }

  prove every tick in day.now()..later.now() {
    later.film[tick] == plumes(left_alone(day, tick + 1))
  } by {
    replays_alike(day, later, tick + 1)
  }
}

proof fn replays_alike(day: Day, later: Day, until: Int) {
  require day.now() <= until <= later.now() <= day.length
  require later.holds[..day.now()] == day.holds
  require every tick in day.now()..until { later.holds[tick] is none }
  claim replay(day.weather, later.holds[..until]) == left_alone(day, until)

  if until > day.now() { replays_alike(day, later, until - 1) }
}
