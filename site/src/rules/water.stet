// Water comes in whole barrels, and carries its warmth wherever it goes.

pub type Barrels = Int where it >= 0

// Temperatures are kept in thousandths of a degree, so that they're whole numbers too.
pub const degree = 1000

pub data Water { barrels: Barrels, temperature: Int }

// Takes out as much of what's wanted as there is.
pub fn Water.draw(edit self, wanted: Int) -> Water {
  claim result.barrels == min(max(wanted, 0), old @barrels)
  claim @barrels + result.barrels == old @barrels
  claim result.temperature == @temperature and @temperature == old @temperature

  barrels = min(max(wanted, 0), @barrels)
  @barrels -= barrels
  Water { barrels, temperature: @temperature }
}

pub fn Water.mix_in(edit self, added: Water) {
  claim @barrels == old @barrels + added.barrels

  if added.barrels == 0 { return }
  @barrels += added.barrels
  @temperature += (added.temperature - @temperature) * added.barrels / @barrels
}

// Moves the temperature toward the rock's, by a share of the gap that's given in millionths.
pub fn Water.warm(edit self, rock_temperature: Int, share: Int) {
  @temperature += (rock_temperature - @temperature) * share / 1_000_000
}
