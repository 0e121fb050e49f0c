// One day in the basin, with a record of every tick. It doesn't know that there are tours either:
// they're judged afterward, from the film.
import ./basin { Basin }
import ./geyser { Geyser, Pair }
import ./weather { Weather }
import ./wish { Frame }

pub const ticks_per_minute = 5

pub type Day {
  pub readonly weather: Weather,
  pub readonly length: Size,
  pub readonly basin: Basin = Basin(),
  pub readonly film: List<Frame> = [],
  pub readonly holds: List<Geyser?> = [],
}
  claim @film.size == @holds.size <= @length

pub fn Day.new(weather: Weather, length: Size) -> Day { Day { weather, length } }

// The number of ticks that have passed.
pub fn Day.now(self) -> Size { @film.size }

pub fn Day.is_over(self) -> Bool { @film.size == @length }

pub fn Day.step(edit self, held: Geyser?) {
  claim if old @is_over() { identical(self, old self) }

  // The film gains just the plumes that are really there, and its past never changes.
  claim if not old @is_over() {
    @film
      == old @film + [Pair { heron: @basin.chambers.heron.plume, wren: @basin.chambers.wren.plume }]
  }

  if @is_over() { return }
  @basin.step(@weather.supply_at(@now()), held)
  @film.push(plumes(@basin))
  @holds.push(held)
}

pub fn plumes(basin: Basin) -> Frame {
  Pair { heron: basin.chambers.heron.plume, wren: basin.chambers.wren.plume }
}
