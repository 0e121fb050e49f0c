import ./eruption { eruptions }
import ./helpers { Run, film_of }
import ./wish { Wish }

// A visit of just these runs, in the middle of a spectacular show.
fn miss(wish: Wish, runs: [Run]) -> Miss? {
  (seen, show) = (film_of(runs), film_of([(100, 50, 50)]))
  tour = Tour { name: "Scouts", people: 5, wish, arrives: 100, leaves: 100 + seen.size }
  miss_of(tour, show + seen + show)
}

fn stretch(began: Int, ticks: Int) -> Stretch { Stretch { began, ticks } }

test "a granted wish is no miss, and nor is a visit with no plume" {
  expect miss(:tall(:wren, 26), [(5, 0, 26)]) is none
  expect miss(each(Wish.tall(:wren, 26), Wish.together, Wish.alternating), [(50, 0, 0)]) is none
}

test "there's no miss until the party has left" {
  tour = Tour { name: "Scouts", people: 5, wish: :together, arrives: 10, leaves: 20 }
  expect miss_of(tour, film_of([(19, 9, 0)])) is none
  expect miss_of(tour, film_of([(20, 9, 0)])) == Miss.no_overlap
}

test "the tallest eruption is named by when it began, and the earlier wins a tie" {
  wish = Wish.tall(:wren, 26)
  expect miss(wish, [(9, 0, 12), (1, 40, 0), (4, 0, 7), (2, 9, 25), (3, 0, 0), (30, 0, 25)])
    == Miss.too_low(:wren, 10, 25, 1)
  expect miss(wish, [(9, 40, 0)]) == Miss.no_plume(:wren)
}

test "what's under way at arrival begins then, and what outlasts the visit ends with it" {
  expect miss(:tall(:wren, 26), [(3, 0, 12), (9, 0, 0)]) == Miss.too_low(:wren, 0, 12, 14)
  expect miss(:together, [(3, 9, 9), (9, 0, 0)]) == Miss.brief_overlap(stretch(0, 3))
  expect miss(:together, [(9, 0, 0), (3, 9, 9)]) == Miss.brief_overlap(stretch(9, 3))
}

test "overlaps are compared by the tick, and the earlier wins a tie" {
  expect miss(:together, [(10, 9, 9), (1, 9, 0), (11, 9, 9), (1, 0, 9), (11, 9, 9)])
    == Miss.brief_overlap(stretch(11, 11))
  expect miss(:together, [(20, 9, 0), (20, 0, 9)]) == Miss.no_overlap
}

test "of two turns, the shorter is named, and Heron's in a tie" {
  expect miss(:alternating, [(14, 9, 0), (13, 0, 9)]) == Miss.brief_turn(:wren, stretch(14, 13))
  expect miss(:alternating, [(14, 0, 9), (14, 9, 0)]) == Miss.brief_turn(:heron, stretch(14, 14))
  expect miss(:alternating, [(20, 9, 0), (5, 9, 9)]) == Miss.no_turn(:wren)
  expect miss(:alternating, [(20, 9, 9)]) == Miss.no_turn(:heron)
}

test "the overlap that's named follows the first full turn, which needn't be the longest" {
  runs = [
    (14, 9, 0), (2, 9, 9), (15, 0, 9), (4, 0, 0), (2, 9, 9), (30, 0, 9), (2, 9, 9), (15, 9, 0),
  ]
  expect miss(:alternating, runs) == Miss.overlap_between_turns(35)
}

// Every unbroken stretch of a sight, in order.
fn stretches(sight: Sight, seen: [Frame]) -> List<Stretch> {
  var found: List<Stretch> = []
  for began in 0..seen.size {
    if began > 0 and sight_of(seen[began - 1]) == sight { continue }
    ticks = seen[began..].find_where(frame => sight_of(frame) != sight) else seen.size - began
    if ticks > 0 { found.push(stretch(began, ticks)) }
  }

  found
}

fn longest_of(all: [Stretch]) -> Stretch? { all.min_by(one => (-one.ticks, one.began)) }

// README.md's rules for a missed wish, step by step. Its eruptions are those of the evening's
// table.
fn plain_miss(wish: Wish, seen: [Frame]) -> Miss? {
  if wish.granted_at(seen) is not none or eruptions(seen).is_empty() { return none }
  overlaps = stretches(:both, seen)
  match wish {
    :tall(geyser, meters) => {
      own = eruptions(seen).filter(one => one.geyser == geyser)
      best = own.min_by(one => (-one.meters, one.starts)) else return Miss.no_plume(geyser)
      Miss.too_low(geyser, best.starts, best.meters, meters - best.meters)
    }
    :together => longest_of(overlaps).map(best => Miss.brief_overlap(best)) else Miss.no_overlap
    :alternating => {
      (herons, wrens) = (stretches(:only(:heron), seen), stretches(:only(:wren), seen))
      heron = longest_of(herons) else return Miss.no_turn(:heron)
      wren = longest_of(wrens) else return Miss.no_turn(:wren)
      if wren.ticks < min(heron.ticks, 15) { return Miss.brief_turn(:wren, wren) }
      if heron.ticks < 15 { return Miss.brief_turn(:heron, heron) }
      first = try (herons + wrens).filter(turn => turn.ticks >= 15).map(turn => turn.began).min()
      overlaps
        .first_where(one => one.began > first)
        .map(one => Miss.overlap_between_turns(one.began))
    }
  }
}

// Few heights, and lengths on either side of three minutes, make ties and near things common.
type Ticks = Int where 1 <= it <= 18
type Meters = Int where 0 <= it <= 2

test "agrees with a plain model" (
  first: (Ticks, Meters, Meters),
  rest: List<(Ticks, Meters, Meters)>,
) {
  runs: List<Run> =
    ([first] + rest).map(((ticks, heron, wren)) => (Int(ticks), Int(heron), Int(wren)))
  for wish in [Wish.tall(:heron, 3), Wish.tall(:wren, 2), Wish.together, Wish.alternating] {
    expect miss(wish, runs) == plain_miss(wish, film_of(runs))
  }
}

test "agrees with it on every visit of five stretches, each just short of three minutes or not" {
  kinds = [(14, 9, 0), (15, 9, 0), (14, 0, 9), (15, 0, 9), (1, 9, 9), (1, 0, 0)]
  for number in 0..6.pow(5) {
    runs = List.filled_by(5, place => kinds[number / 6.pow(place) % 6])
    expect miss(:alternating, runs) == plain_miss(:alternating, film_of(runs))
  }
}
