// What the mountain sends up from below. It wanders, which is why the geysers keep no timetable.
import random
import ./water { Barrels }

// A tick's worth of spring water, and the heat of the rock as a percentage of the usual.
pub data Supply { inflow: Barrels, fire: Int }

// A day's average supply. The same seed always wanders from it in the same way.
pub data Weather { seed: Int, inflow: Barrels = 14, fire: Int = 100 }

// The supply changes after this many ticks.
const spell = 150

pub fn Weather.supply_at(self, tick: Size) -> Supply {
  var dice = random.stream(@seed, tick / spell)
  Supply { inflow: @inflow * (65 + dice.below(71)) / 100, fire: @fire - 25 + dice.below(51) }
}

pub fn Weather.average(self) -> Supply { Supply { inflow: @inflow, fire: @fire } }
