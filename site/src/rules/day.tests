test "a day stops at its end" {
  var day = Day(Weather { seed: 1 }, 3)
  for _ in 0..5 { day.step(:wren) }
  expect day.is_over() and day.now() == 3
  expect day.holds == [some(Geyser.wren), some(Geyser.wren), some(Geyser.wren)]
}
