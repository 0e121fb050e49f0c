import ./geyser { Pair }

// A visit from the tick 100 until 200, after a spectacular show that it missed.
fn card(wish: Wish, stretches: [(Int, Int, Int)]) -> (List<Int>, Text) {
  show = [(100, 60, 60)] + stretches + [(200, 0, 0)]
  film = show.flat_map(((ticks, heron, wren)) => List.filled(ticks, Pair { heron, wren }))
  tour = Tour { name: "Scouts", people: 3, wish, arrives: 100, leaves: 200 }
  (photographs(tour, film), message(tour, film, 0))
}

test "a tall plume is caught at its peak, and its real height is written home" {
  expect card(:tall(:wren, 26), [(5, 50, 0), (2, 0, 27), (3, 0, 31), (9, 0, 20)])
    == ([109], "Wren went up 31 meters! Soaked to the skin and never happier.")
}

test "a pair is caught together, or in a picture each" {
  expect card(:together, [(10, 40, 0), (5, 25, 20), (15, 20, 15)]).0 == [114]
  expect card(:alternating, [(3, 45, 30), (20, 0, 20), (20, 30, 0)]).0 == [122, 142]
}

test "a party that missed its wish sends what it did see" {
  expect card(:together, [(10, 0, 0), (10, 0, 18)])
    == ([119], "We saw Wren at 18 m. Not quite what we came for, but the sandwiches were good.")
  expect card(:together, [])
    == ([150], "Looked at two holes for 20 min. Wish you were here instead.")
}
