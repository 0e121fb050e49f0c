import ./helpers { Run, film_of }

// A visit from the tick 100 until 200, after a spectacular show that it missed.
fn card(wish: Wish, runs: [Run]) -> (List<Int>, Text) {
  film = film_of([(100, 60, 60)] + runs + [(200, 0, 0)])
  tour = Tour { name: "Scouts", people: 3, wish, arrives: 100, leaves: 200 }
  (photographs(tour, film), message(tour, film, 0))
}

test "a tall plume is caught at its peak, and its real height is written home" {
  expect card(:tall(:wren, 26), [(5, 50, 0), (2, 0, 27), (3, 0, 31), (9, 0, 20)])
    == ([109], "Wren went up 31 meters! Soaked to the skin and never happier.")
}

test "a pair is caught together, or in a picture each" {
  expect card(:together, [(10, 40, 0), (5, 25, 20), (15, 20, 15)]).0 == [114]
  expect card(:alternating, [(3, 45, 30), (20, 0, 20), (20, 30, 0)]).0 == [122, 142]
}

test "a taller glimpse isn't photographed in place of a turn that granted the wish" {
  // Heron's first two ticks are no turn. Wren's turn runs from 107 to 126, and Heron's to 146.
  expect card(:alternating, [(2, 45, 0), (5, 40, 20), (20, 0, 20), (20, 30, 0)]).0 == [126, 146]
}

test "nor is a taller turn that an overlap spoiled, or one that came after the wish" {
  expect card(:alternating, [(15, 45, 0), (1, 40, 20), (15, 0, 20), (15, 30, 0)]).0 == [130, 145]
  expect card(:alternating, [(15, 0, 20), (15, 30, 0), (15, 0, 35), (15, 45, 0)]).0 == [114, 129]
}

test "each turn is caught at its peak, however early or late in the turn that comes" {
  turns = [(1, 0, 7), (2, 0, 25), (30, 0, 20), (3, 0, 0), (20, 30, 0), (1, 33, 0), (5, 28, 0)]
  expect card(:alternating, turns).0 == [102, 156]
}

test "a turn that outlasts the visit is photographed before the party leaves" {
  expect card(:alternating, [(80, 0, 20), (20, 30, 0), (9, 45, 0)]).0 == [179, 199]
}

test "a party that missed its wish sends what it did see" {
  expect card(:together, [(10, 0, 0), (10, 0, 18)])
    == ([119], "We saw Wren at 18 m. Not quite what we came for, but the sandwiches were good.")
  expect card(:together, [])
    == ([150], "Looked at two holes for 20 min. Wish you were here instead.")
}
