// The ranger's guess at what's coming. It runs a copy of the basin on the day's average weather, so
// it drifts from the truth the further ahead it looks.
import ./day { Day, plumes, ticks_per_minute }
import ./geyser { Geyser }
import ./wish { Frame }

const horizon = 90 * ticks_per_minute

// A plume has reached its peak within this many ticks.
const rise = 12

// The frames that would follow the film if the hand stayed where it is.
pub fn forecast(day: Day, held: Geyser?, ticks: Size = horizon) -> List<Frame> {
  claim day.now() + result.size <= day.length

  var basin = day.basin, frames: List<Frame> = []
  for _ in 0..min(ticks, day.length - day.now()) {
    basin.step(day.weather.average(), held)
    frames.push(plumes(basin))
  }

  frames
}

// This is none if the geyser isn't ready to erupt.
pub fn height_if_released(day: Day, geyser: Geyser) -> Int? {
  if not day.basin.chambers.of(geyser).is_ready() { return none }
  forecast(day, none, ticks: rise).map(frame => frame.of(geyser)).max()
}
