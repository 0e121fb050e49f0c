test "a day stops at its end" {
  var day = Day(Weather { seed: 1 }, 3)
  for _ in 0..5 { day.step(:wren) }
  expect day.is_over() and day.now() == 3
  expect day.holds == [some(Geyser.wren), some(Geyser.wren), some(Geyser.wren)]
}

test "each tick takes its own weather and hold, across a change in the weather" {
  weather = Weather { seed: 53 }
  expect weather.supply_at(149) != weather.supply_at(150)
  holds = [some(Geyser.wren), none, some(Geyser.heron)].flat_map(held => List.filled(160, held))
  var day = Day(weather, holds.size), basin = Basin()
  for tick, held in holds {
    day.step(held)
    basin.step(weather.supply_at(tick), held)
    expect day.basin == basin and day.holds == holds[..=tick]
  }
}
