// The two geysers, and what makes each one behave as it does.
import json { Json }

// A capacity is in barrels, a boiling point is in thousandths of a degree, and the pressure that
// blows a vent open is in kilopascals. `warming` is how fast the rock heats the chamber, a wider
// `throat` lets more water out, and `reach` is the meters of plume for 1,000 kilopascals.
pub table Geyser | title: Str | capacity: Int | boiling_point: Int | bursting_pressure: Int
    | warming: Int | throat: Int | reach: Int {
  heron | "Heron" | 3000 | 112_000 | 300 | 13 | 11 | 110
  wren  | "Wren"  | 2000 | 108_000 | 260 | 14 | 9  | 80
}

pub Geyser is Json

pub fn Geyser.neighbor(self) -> Geyser {
  claim result != self

  if self == :heron { :wren } else { :heron }
}

// One value for each geyser.
pub data Pair<T> { heron: T, wren: T }

pub fn Pair.of(self, geyser: Geyser) -> edit T {
  if geyser == :heron { @heron } else { @wren }
}
