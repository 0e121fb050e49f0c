// One day in the basin, with a record of every tick. It doesn't know that there are tours either:
// they're judged afterward, from the film.
import ./basin { Basin }
import ./geyser { Geyser, Pair }
import ./weather { Weather }
import ./wish { Frame }

pub const ticks_per_minute = 5

pub type Day {
  pub readonly weather: Weather,
  pub readonly length: Size,
  pub readonly basin: Basin = Basin(),
  pub readonly film: List<Frame> = [],
  pub readonly holds: List<Geyser?> = [],
}
  claim @film.size == @holds.size <= @length
  // The weather and the holds are all that a day comes from, whatever code has handled it.
  claim @basin == replay(@weather, @holds)
  claim every tick in 0..@film.size { @film[tick] == plumes(replay(@weather, @holds[..tick + 1])) }
  // The record never shows a plume over a vent that was held.
  claim every tick in 0..@film.size {
    if @holds[tick] is some(geyser) { @film[tick].of(geyser) == 0 }
  }

// The basin after one step for each hold, in that tick's weather.
pub spec fn replay(weather: Weather, holds: [Geyser?]) -> Basin {
  if holds.is_empty() { return Basin() }
  last = holds.size - 1
  replay(weather, holds[..last]).after(weather.supply_at(last), holds[last])
}

pub fn Day.new(weather: Weather, length: Size) -> Day {
  claim result.weather == weather and result.length == length and result.now() == 0

  Day { weather, length }
}

// The day that comes of playing straight through with these holds, one for each tick.
pub fn Day.played(weather: Weather, length: Size, holds: [Geyser?]) -> Day {
  require holds.size <= length
  claim result.weather == weather and result.length == length and result.holds == holds

  var day = Day(weather, length)
  for tick, held in holds {
    invariant day.weather == weather and day.length == length and day.holds == holds[..tick]

    day.step(held)
  }

  day
}

// The number of ticks that have passed.
pub fn Day.now(self) -> Size { @film.size }

pub fn Day.is_over(self) -> Bool { @film.size == @length }

pub fn Day.step(edit self, held: Geyser?) {
  claim if old @is_over() { identical(self, old self) }
  claim @weather == old @weather and @length == old @length

  // The basin takes one step, with this tick's weather and the vent that's held, which is recorded.
  claim if not old @is_over() {
    @basin == (old @basin).after(@weather.supply_at(old @now()), held)
      and @holds == old @holds + [held]
  }

  // The film gains just the plumes that are really there, and its past never changes.
  claim if not old @is_over() {
    @film
      == old @film + [Pair { heron: @basin.chambers.heron.plume, wren: @basin.chambers.wren.plume }]
  }

  if @is_over() { return }
  @basin.step(@weather.supply_at(@now()), held)
  @film.push(plumes(@basin))
  @holds.push(held)
  prove replay(@weather, @holds) == (old @basin).after(@weather.supply_at(old @now()), held)
}

pub fn plumes(basin: Basin) -> Frame {
  Pair { heron: basin.chambers.heron.plume, wren: basin.chambers.wren.plume }
}

// Two days with the same weather and the same holds go alike, whoever is booked.
pub proof fn goes_alike(day: Day, other: Day) {
  require day.weather == other.weather and day.holds == other.holds

  claim day.film == other.film and day.basin == other.basin
}
