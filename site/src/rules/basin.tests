import ./weather { Weather }

// The ticks at which a geyser starts to erupt, with one vent held throughout, or none.
fn starts(geyser: Geyser, weather: Weather, held: Geyser?) -> List<Int> {
  var basin = Basin(), found = List<Int>()
  for tick in 0..2400 {
    was_erupting = basin.chambers.of(geyser).is_erupting()
    basin.step(weather.supply_at(tick), held)
    if basin.chambers.of(geyser).is_erupting() and not was_erupting { found.push(tick) }
  }

  found
}

fn run_until_ready(edit basin: Basin, geyser: Geyser, held: Geyser?) {
  while not basin.chambers.of(geyser).is_ready() { basin.step(calm, held) }
}

// The height that a ready geyser reaches once it's let go.
fn peak(take basin: Basin, geyser: Geyser) -> Int {
  var highest = 0
  for _ in 0..20 {
    basin.step(calm, none)
    highest = max(highest, basin.chambers.of(geyser).plume)
  }

  highest
}

const calm = Supply { inflow: 14, fire: 100 }

test "left alone, both geysers erupt, at uneven intervals" {
  geyser = each(Geyser.heron, Geyser.wren)
  ticks = starts(geyser, Weather { seed: each(1..6) }, none)
  gaps = List.filled_by(ticks.size - 1, i => ticks[i + 1] - ticks[i])
  expect ticks.size >= 4
  expect (gaps.max() else 0) - (gaps.min() else 0) >= 25
}

test "holding a vent stops its geyser, and its neighbor erupts more often" {
  held = each(Geyser.heron, Geyser.wren)
  weather = Weather { seed: each(1..6) }
  expect starts(held, weather, held).is_empty()
  expect starts(held.neighbor(), weather, held).size > starts(held.neighbor(), weather, none).size
}

test "a geyser that's held past its bursting point goes higher" {
  geyser = each(Geyser.heron, Geyser.wren)
  var basin = Basin()
  run_until_ready(edit basin, geyser, geyser)
  unheld = peak(basin, geyser)
  for _ in 0..100 { basin.step(calm, geyser) }
  expect peak(basin, geyser) >= unheld + 8
}

test "an eruption drains and cools the Kettle" {
  var basin = Basin()
  run_until_ready(edit basin, each(Geyser.all), none)
  before = basin.kettle
  for _ in 0..60 { basin.step(calm, none) }
  expect basin.kettle.barrels < before.barrels
  expect basin.kettle.temperature < before.temperature
}

// A basin in which one geyser has strained for a while, and its neighbor has just lost its steam.
fn about_to_blow(geyser: Geyser, supply: Supply, strain: Int) -> Basin {
  var basin = Basin()
  while not basin.chambers.of(geyser).is_ready() { basin.step(supply, geyser) }
  for _ in 0..strain { basin.step(supply, geyser) }
  let_off_steam(edit basin, geyser.neighbor())
  basin
}

// This keeps a geyser quiet and leaves its water alone. Holding it would feed its neighbor.
fn let_off_steam(edit basin: Basin, geyser: Geyser) {
  basin.chambers.of(geyser) = Chamber(geyser, basin.chambers.of(geyser).water)
}

// The rock and the spring go on warming and filling a chamber, so an eruption is measured against a
// twin basin that has none. This gives the two of them after each tick of it.
fn with_and_without_eruption(geyser: Geyser, supply: Supply, strain: Int) -> List<(Basin, Basin)> {
  var basin = about_to_blow(geyser, supply, strain), twin = copy basin
  var pairs: List<(Basin, Basin)> = []
  loop {
    let_off_steam(edit basin, geyser.neighbor())
    for quiet in Geyser.all { let_off_steam(edit twin, quiet) }
    basin.step(supply, none)
    twin.step(supply, none)
    if not basin.chambers.of(geyser).is_erupting() { return pairs }
    pairs.push((basin, twin))
  }
}

test "from its first tick, an eruption leaves the Kettle and the neighbor cooler, and no fuller" {
  geyser = each(Geyser.all)
  supply = Supply { inflow: each(9, 14, 22), fire: each(92, 125) }
  pairs = with_and_without_eruption(geyser, supply, each(0, 100))
  expect pairs.size >= 50
  for (basin, twin) in pairs {
    neighbor = basin.chambers.of(geyser.neighbor()).water
    undisturbed = twin.chambers.of(geyser.neighbor()).water
    expect basin.kettle.temperature < twin.kettle.temperature
    expect neighbor.temperature < undisturbed.temperature
    expect basin.kettle.barrels <= twin.kettle.barrels and neighbor.barrels <= undisturbed.barrels
  }
}

test "when the spring is low, a strong eruption draws the neighbor's water down into the Kettle" {
  geyser = each(Geyser.all)
  pairs = with_and_without_eruption(geyser, Supply { inflow: 9, fire: 100 }, 100)
  (first, (last, twin)) = (pairs[0].0, pairs[pairs.size - 1])
  level = last.chambers.of(geyser.neighbor()).water.barrels
  expect level <= first.chambers.of(geyser.neighbor()).water.barrels - 100
  expect level <= twin.chambers.of(geyser.neighbor()).water.barrels - 300
  expect last.kettle.barrels <= first.kettle.barrels - 500
}

test "whatever is held, the water stays liquid and the plumes stay in the picture" (
  seed: u16,
  holds: List<(Geyser?, u8)>,
) {
  weather = Weather { seed, inflow: 9 + seed % 12, fire: 85 + seed % 41 }
  var basin = Basin(), tick = 0
  for (held, ticks) in holds {
    for _ in 0..ticks {
      basin.step(weather.supply_at(tick), held)
      tick += 1
      for chamber in [basin.chambers.heron, basin.chambers.wren] {
        expect 70 * degree < chamber.water.temperature < 140 * degree
        expect chamber.plume <= 53
      }
    }
  }
}

// This is the weather of the day that open season deals from the seed 276.
test "a long hold over hot rock and a low spring stays in the picture too" {
  weather = Weather { seed: 449_830, inflow: 10, fire: 119 }
  var basin = Basin(), highest = 0
  for tick in 0..645 {
    basin.step(weather.supply_at(tick), if tick < 625 { some(Geyser.heron) } else { none })
    highest = max(highest, basin.chambers.heron.plume)
  }

  expect 50 < highest <= 53
}
