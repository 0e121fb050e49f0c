// How close a missed wish came, judged only from the frames that the party saw.
import ./geyser { Geyser }
import ./tour { Tour }
import ./wish { Frame, Sight, Wish, completes, good_look, has_lasted, is_steady, sight_of }

// Moments are frames of the visit, so 0 is the party's arrival.
pub type Miss =
  | too_low(geyser: Geyser, began: Int, meters: Int, short_by: Int)
  | no_plume(Geyser)
  | brief_overlap(Stretch)
  | no_overlap
  | brief_turn(Geyser, Stretch)
  | no_turn(Geyser)
  | overlap_between_turns(began: Int)

// An unbroken run of frames that have the same sight.
pub data Stretch { began: Int, ticks: Int }

// There's a miss to tell of once a party has left without its wish, if it saw any plume.
pub fn miss_of(tour: Tour, film: [Frame]) -> Miss? {
  claim never panics
  claim (result is not none) == (film.size >= tour.leaves and tour.verdict(film) == :glimpsed)
  claim if result is some(miss) {
    is_closest(miss, tour.wish, tour.seen(film)) and is_fair(miss, tour.leaves - tour.arrives)
  }

  if film.size < tour.leaves or tour.verdict(film) != :glimpsed { return none }
  seen = tour.seen(film)
  match tour.wish {
    :tall(geyser, meters) => miss_of_height(geyser, meters, seen)
    :together => miss_of_overlap(seen)
    :alternating => miss_of_turns(seen)
  }
}

// Change whatever you like before a party arrives or after it leaves, and its miss is the same.
pub proof fn misses_only_in_the_visit(tour: Tour, film: [Frame], other: [Frame]) {
  require film.size == other.size
  require every tick in 0..film.size {
    if tour.is_present(tick) { film[tick] == other[tick] }
  }

  claim miss_of(tour, film) == miss_of(tour, other)
}

// What each kind of miss says of the wish and the visit.
spec fn is_closest(miss: Miss, wish: Wish, seen: [Frame]) -> Bool {
  match miss {
    :too_low(geyser, began, meters, short_by) => {
      :tall(named, wished) = wish else return false
      named == geyser and meters + short_by == wished and is_tallest(geyser, seen, began, meters)
    }
    :no_plume(geyser) => {
      :tall(named, _) = wish else return false
      named == geyser and every frame in seen { frame.of(geyser) <= 0 }
    }
    :brief_overlap(overlap) => wish == :together and is_longest(:both, seen, overlap)
    :no_overlap => wish == :together and not ever_lasts(:both, seen, 1)
    :brief_turn(geyser, turn) => wish == :alternating
      and is_longest(:only(geyser), seen, turn)
      and is_the_shorter(geyser, seen, turn.ticks)
    :no_turn(geyser) => wish == :alternating
      and not ever_lasts(:only(geyser), seen, 1)
      and is_the_shorter(geyser, seen, 0)
    :overlap_between_turns(began) => wish == :alternating and parts_the_turns(seen, began)
  }
}

// A party is never told of a moment that it wasn't there for, or of something that would have been
// enough.
spec fn is_fair(miss: Miss, visit_ticks: Int) -> Bool {
  match miss {
    :too_low(_, began, meters, short_by) => 0 <= began < visit_ticks and meters > 0 and short_by > 0
    :brief_overlap(brief) | :brief_turn(_, brief) =>
      0 <= brief.began <= visit_ticks - brief.ticks and 0 < brief.ticks < good_look
    :overlap_between_turns(began) => 0 <= began < visit_ticks
    else => true
  }
}

// The eruption that began then is the first to reach that height, and none goes higher.
spec fn is_tallest(geyser: Geyser, seen: [Frame], began: Int, meters: Int) -> Bool {
  0 <= began < seen.size
    and (began == 0 or seen[began - 1].of(geyser) <= 0)
    and (every i in 0..began { seen[i].of(geyser) < meters })
    and (every frame in seen { frame.of(geyser) <= meters })
    and any peak in began..seen.size {
      seen[peak].of(geyser) == meters and every i in began..=peak { seen[i].of(geyser) > 0 }
    }
}

spec fn lasts(sight: Sight, seen: [Frame], began: Int, ticks: Int) -> Bool {
  0 <= began
    and began + ticks <= seen.size
    and every i in began..began + ticks { sight_of(seen[i]) == sight }
}

spec fn ever_lasts(sight: Sight, seen: [Frame], ticks: Int) -> Bool {
  any began in 0..=seen.size { lasts(sight, seen, began, ticks) }
}

// No stretch of the sight is longer, and no earlier one is as long.
spec fn is_longest(sight: Sight, seen: [Frame], stretch: Stretch) -> Bool {
  lasts(sight, seen, stretch.began, stretch.ticks)
    and not ever_lasts(sight, seen, stretch.ticks + 1)
    and every began in 0..stretch.began { not lasts(sight, seen, began, stretch.ticks) }
}

// Its neighbor had a longer turn than this, or else one as long and the tie goes to Heron.
spec fn is_the_shorter(geyser: Geyser, seen: [Frame], ticks: Int) -> Bool {
  ever_lasts(:only(geyser.neighbor()), seen, if geyser == :heron { ticks } else { ticks + 1 })
}

// This is the first overlap since one geyser had a full turn, and the other's comes after it.
spec fn parts_the_turns(seen: [Frame], at: Int) -> Bool {
  is_first_overlap_after_a_turn(seen, at) and any first: Geyser {
    (any turn in 0..at { has_lasted(:only(first), seen, turn) })
      and any turn in at..seen.size { has_lasted(:only(first.neighbor()), seen, turn) }
  }
}

spec fn is_first_overlap_after_a_turn(seen: [Frame], at: Int) -> Bool {
  0 <= at < seen.size
    and overlaps_after_a_turn(seen, at)
    and every i in 0..at { not overlaps_after_a_turn(seen, i) }
}

spec fn overlaps_after_a_turn(seen: [Frame], at: Int) -> Bool {
  0 <= at < seen.size and sight_of(seen[at]) == :both and follows_a_turn(seen, at)
}

spec fn follows_a_turn(seen: [Frame], at: Int) -> Bool {
  any turn in 0..at {
    has_lasted(:only(:heron), seen, turn) or has_lasted(:only(:wren), seen, turn)
  }
}

spec fn is_missed(wish: Wish, seen: [Frame]) -> Bool {
  every at in 0..seen.size { not completes(wish, seen, at) }
}

fn miss_of_height(geyser: Geyser, wished: Int, seen: [Frame]) -> Miss {
  proved require is_missed(:tall(geyser, wished), seen)
  claim is_closest(result, :tall(geyser, wished), seen) and is_fair(result, seen.size)

  var meters = 0, began = 0, latest_began = 0
  for at, frame in seen {
    invariant every i in latest_began..at { seen[i].of(geyser) > 0 }

    if frame.of(geyser) <= 0 { latest_began = at + 1 }
    if frame.of(geyser) > meters { (meters, began) = (frame.of(geyser), latest_began) }
  }

  if meters == 0 { :no_plume(geyser) } else { :too_low(geyser, began, meters, wished - meters) }
}

fn miss_of_overlap(seen: [Frame]) -> Miss {
  proved require is_missed(:together, seen)
  claim is_closest(result, :together, seen) and is_fair(result, seen.size)

  overlap = longest(:both, seen)
  if overlap.ticks == 0 { :no_overlap } else { :brief_overlap(overlap) }
}

fn miss_of_turns(seen: [Frame]) -> Miss {
  proved require is_missed(:alternating, seen)
  claim never panics
  claim is_closest(result, :alternating, seen) and is_fair(result, seen.size)

  (heron, wren) = (longest(:only(:heron), seen), longest(:only(:wren), seen))
  (geyser, turn) = if heron.ticks <= wren.ticks {
    (Geyser.heron, heron)
  } else {
    (Geyser.wren, wren)
  }

  if turn.ticks == 0 { return :no_turn(geyser) }
  if turn.ticks < good_look { return :brief_turn(geyser, turn) }
  proof an_overlap_parts_them(seen, heron.began + good_look - 1, wren.began + good_look - 1)
  :overlap_between_turns(
    first_overlap_after_a_turn(seen) else panic("two full turns with no overlap grant the wish")
  )
}

// If each geyser had a full turn and the wish was still missed, an overlap came between them.
proof fn an_overlap_parts_them(seen: [Frame], heron: Int, wren: Int) {
  require is_missed(:alternating, seen)
  require has_lasted(:only(:heron), seen, heron) and has_lasted(:only(:wren), seen, wren)

  claim any at in 0..seen.size { overlaps_after_a_turn(seen, at) }
  claim every at in 0..seen.size {
    if is_first_overlap_after_a_turn(seen, at) { parts_the_turns(seen, at) }
  }
}

// The earliest of the longest stretches of a sight. It has no ticks if that was never seen.
fn longest(sight: Sight, seen: [Frame]) -> Stretch {
  claim result.ticks >= 0 and is_longest(sight, seen, result)

  var best = Stretch { began: 0, ticks: 0 }, began = 0
  for at, frame in seen {
    invariant 0 <= began <= at and lasts(sight, seen, began, at - began)
    invariant began == 0 or sight_of(seen[began - 1]) != sight

    if sight_of(frame) != sight { began = at + 1 }
    if at + 1 - began > best.ticks { best = Stretch { began, ticks: at + 1 - began } }
  }

  best
}

fn first_overlap_after_a_turn(seen: [Frame]) -> Int? {
  claim if result is some(at) {
    is_first_overlap_after_a_turn(seen, at)
  } else {
    every i in 0..seen.size { not overlaps_after_a_turn(seen, i) }
  }

  var has_had_a_turn = false
  for at, frame in seen {
    invariant has_had_a_turn == follows_a_turn(seen, at)
    invariant every i in 0..at { not overlaps_after_a_turn(seen, i) }

    match sight_of(frame) {
      :both => if has_had_a_turn { return at }
      :only(geyser) => if is_steady(:only(geyser), seen, at) { has_had_a_turn = true }
      :nothing => {}
    }
  }

  none
}
