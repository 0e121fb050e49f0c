import ./weather { Weather }

// The ticks at which a geyser starts to erupt, with one vent held throughout, or none.
fn starts(geyser: Geyser, weather: Weather, held: Geyser?) -> List<Int> {
  var basin = Basin(), found = List<Int>()
  for tick in 0..2400 {
    was_erupting = basin.chambers.of(geyser).is_erupting()
    basin.step(weather.supply_at(tick), held)
    if basin.chambers.of(geyser).is_erupting() and not was_erupting { found.push(tick) }
  }

  found
}

fn run_until_ready(edit basin: Basin, geyser: Geyser, held: Geyser?) {
  while not basin.chambers.of(geyser).is_ready() { basin.step(calm, held) }
}

// The height that a ready geyser reaches once it's let go.
fn peak(take basin: Basin, geyser: Geyser) -> Int {
  var highest = 0
  for _ in 0..20 {
    basin.step(calm, none)
    highest = max(highest, basin.chambers.of(geyser).plume)
  }

  highest
}

const calm = Supply { inflow: 14, fire: 100 }

test "left alone, both geysers erupt, at uneven intervals" {
  geyser = each(Geyser.heron, Geyser.wren)
  ticks = starts(geyser, Weather { seed: each(1..6) }, none)
  gaps = List.filled_by(ticks.size - 1, i => ticks[i + 1] - ticks[i])
  expect ticks.size >= 4
  expect (gaps.max() else 0) - (gaps.min() else 0) >= 25
}

test "holding a vent stops its geyser, and its neighbor erupts more often" {
  held = each(Geyser.heron, Geyser.wren)
  weather = Weather { seed: each(1..6) }
  expect starts(held, weather, held).is_empty()
  expect starts(held.neighbor(), weather, held).size > starts(held.neighbor(), weather, none).size
}

test "a geyser that's held past its bursting point goes higher" {
  geyser = each(Geyser.heron, Geyser.wren)
  var basin = Basin()
  run_until_ready(edit basin, geyser, geyser)
  unheld = peak(basin, geyser)
  for _ in 0..100 { basin.step(calm, geyser) }
  expect peak(basin, geyser) >= unheld + 8
}

test "an eruption drains and cools the Kettle" {
  var basin = Basin()
  run_until_ready(edit basin, :wren, none)
  before = basin.kettle
  for _ in 0..60 { basin.step(calm, none) }
  expect basin.kettle.barrels < before.barrels
  expect basin.kettle.temperature < before.temperature
}

test "whatever is held, the water stays liquid and the plumes stay in the picture" (
  seed: u16,
  holds: List<(Geyser?, u8)>,
) {
  weather = Weather { seed, inflow: 9 + seed % 12, fire: 85 + seed % 41 }
  var basin = Basin(), tick = 0
  for (held, ticks) in holds {
    for _ in 0..ticks {
      basin.step(weather.supply_at(tick), held)
      tick += 1
      for chamber in [basin.chambers.heron, basin.chambers.wren] {
        expect 70 * degree < chamber.water.temperature < 140 * degree
        expect chamber.plume <= 54
      }
    }
  }
}
