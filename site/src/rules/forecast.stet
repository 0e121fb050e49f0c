// What's coming, worked out by running a copy of the basin ahead of the day.
import ./day { Day, plumes, ticks_per_minute }
import ./geyser { Geyser }
import ./wish { Frame }

const horizon = 90 * ticks_per_minute

// A plume has reached its peak within this many ticks.
const rise = 12

// The ranger's guess at the frames that would follow the film if the hand stayed where it is. It
// uses the day's average weather, so it drifts from the truth the further ahead it looks.
pub fn forecast(day: Day, held: Geyser?) -> List<Frame> {
  claim day.now() + result.size <= day.length

  var basin = day.basin, frames: List<Frame> = []
  for _ in 0..min(horizon, day.length - day.now()) {
    basin.step(day.weather.average(), held)
    frames.push(plumes(basin))
  }

  frames
}

// This is a promise and not a guess, so it uses the real weather. It's none if the geyser isn't
// ready to erupt, or if the day is over.
pub fn height_if_released(day: Day, geyser: Geyser) -> Int? {
  if day.is_over() or not day.basin.chambers.of(geyser).is_ready() { return none }
  var basin = day.basin, highest = 0
  for tick in day.now()..min(day.now() + rise, day.length) {
    basin.step(day.weather.supply_at(tick), none)
    highest = max(highest, basin.chambers.of(geyser).plume)
  }

  highest
}
