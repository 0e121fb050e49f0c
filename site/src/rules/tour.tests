import ./geyser { Pair }

fn tour(wish: Wish) -> Tour {
  Tour { name: "Scouts", people: 5, wish, arrives: 100, leaves: 200 }
}

// A film of 300 ticks, in which Heron plays at 40 meters and Wren at 20 during these ticks.
fn film(heron: (Int, Int), wren: (Int, Int) = (0, 0)) -> List<Frame> {
  List.filled_by(300, tick => Pair {
    heron: if heron.0 <= tick < heron.1 { 40 } else { 0 },
    wren: if wren.0 <= tick < wren.1 { 20 } else { 0 },
  })
}

test "an eruption counts from the tick that a group arrives until the tick that it leaves" {
  scouts = tour(:tall(:heron, 40))
  expect scouts.verdict(film((50, 100))) == :saw_nothing
  expect scouts.verdict(film((50, 101))) == :granted(100)
  expect scouts.verdict(film((199, 250))) == :granted(199)
  expect scouts.verdict(film((200, 250))) == :saw_nothing
}

test "half of a pair that came before the group did doesn't count" {
  expect tour(:alternating).verdict(film((60, 100), wren: (120, 160))) == :glimpsed
  expect tour(:alternating).verdict(film((60, 115), wren: (120, 160))) == :granted(134)
}

test "a group that hasn't arrived has seen nothing" {
  expect tour(:together).verdict(film((0, 90), wren: (0, 90))[..90]) == :saw_nothing
}
