fn wren(barrels: Barrels, degrees: Int, steam: Int) -> Chamber {
  Chamber { geyser: :wren, water: Water { barrels, temperature: degrees * degree }, steam }
}

test "pressure is the water's weight and the steam's push" {
  expect wren(1000, 110, 4000).pressure() == 75 + 40
}

test "it takes both heat and pressure to erupt" {
  expect wren(2000, 108, 11_000).is_ready()
  expect not wren(2000, 107, 11_000).is_ready()
  expect not wren(2000, 108, 10_900).is_ready()
}

test "an eruption drains and cools its chamber, and ends when the steam is spent" {
  var chamber = wren(2000, 115, 11_000)
  expect chamber.vent(false) == 23
  while chamber.is_erupting() { _ = chamber.vent(false) }
  expect chamber.steam < last_steam
  expect chamber.water.barrels < 1200 and chamber.water.temperature < 112 * degree
}

test "holding the vent chokes an eruption at once" {
  var chamber = wren(2000, 115, 11_000)
  _ = chamber.vent(false)
  expect chamber.vent(true) == 0 and chamber.plume == 0
}
