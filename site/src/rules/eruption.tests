import ./geyser { Pair }

fn film_of(heights: [(Int, Int)]) -> List<Frame> {
  heights.map(((heron, wren)) => Pair { heron, wren })
}

test "a gap of one frame makes two eruptions, and they're listed as they began" {
  expect eruptions(film_of([(0, 5), (7, 9), (14, 9), (0, 3), (6, 0)])) == [
    Eruption { geyser: :wren, starts: 0, ends: 4, peak: 1, meters: 9 },
    Eruption { geyser: :heron, starts: 1, ends: 3, peak: 2, meters: 14 },
    Eruption { geyser: :heron, starts: 4, ends: 5, peak: 4, meters: 6 },
  ]
}

test "each frame of plume is in just one eruption" (heights: List<(Bool, Bool)>, geyser: Geyser) {
  film =
    film_of(heights.map(((heron, wren)) => (if heron { 9 } else { 0 }, if wren { 4 } else { 0 })))
  found = eruptions(film).filter(eruption => eruption.geyser == geyser)
  for tick, frame in film {
    covering = found.count(eruption => eruption.starts <= tick < eruption.ends)
    expect covering == min(frame.of(geyser), 1)
  }
}
