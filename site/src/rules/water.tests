test "mixing weighs each temperature by its barrels" {
  var water = Water { barrels: 30, temperature: 100 * degree }
  water.mix_in(Water { barrels: 10, temperature: 60 * degree })
  expect water == Water { barrels: 40, temperature: 90 * degree }
}

test "drawing more than there is takes just what there is" {
  var water = Water { barrels: 5, temperature: 90 * degree }
  expect water.draw(8) == Water { barrels: 5, temperature: 90 * degree }
  expect water.barrels == 0
}
