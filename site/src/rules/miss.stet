// How close a missed wish came, judged only from the frames that the party saw.
import ./geyser { Geyser }
import ./tour { Tour }
import ./wish { Frame, Sight, good_look, is_steady, sight_of }

// Moments are frames of the visit, so 0 is the party's arrival.
pub type Miss =
  | too_low(geyser: Geyser, began: Int, meters: Int, short_by: Int)
  | no_plume(Geyser)
  | brief_overlap(Stretch)
  | no_overlap
  | brief_turn(Geyser, Stretch)
  | no_turn(Geyser)
  | overlap_between_turns(began: Int)

// An unbroken run of frames that have the same sight.
pub data Stretch { began: Int, ticks: Int }

// There's a miss to tell of once a party has left without its wish, if it saw any plume.
pub fn miss_of(tour: Tour, film: [Frame]) -> Miss? {
  if film.size < tour.leaves or tour.verdict(film) != :glimpsed { return none }
  seen = tour.seen(film)
  match tour.wish {
    :tall(geyser, meters) => miss_of_height(geyser, meters, seen)
    :together => miss_of_overlap(seen)
    :alternating => miss_of_turns(seen)
  }
}

fn miss_of_height(geyser: Geyser, wished: Int, seen: [Frame]) -> Miss {
  var meters = 0, began = 0, latest_began = 0
  for at, frame in seen {
    if frame.of(geyser) <= 0 { latest_began = at + 1 }
    if frame.of(geyser) > meters { (meters, began) = (frame.of(geyser), latest_began) }
  }

  if meters == 0 { :no_plume(geyser) } else { :too_low(geyser, began, meters, wished - meters) }
}

fn miss_of_overlap(seen: [Frame]) -> Miss {
  overlap = longest(:both, seen)
  if overlap.ticks == 0 { :no_overlap } else { :brief_overlap(overlap) }
}

fn miss_of_turns(seen: [Frame]) -> Miss {
  (heron, wren) = (longest(:only(:heron), seen), longest(:only(:wren), seen))
  (geyser, turn) = if heron.ticks <= wren.ticks {
    (Geyser.heron, heron)
  } else {
    (Geyser.wren, wren)
  }

  if turn.ticks == 0 { return :no_turn(geyser) }
  if turn.ticks < good_look { return :brief_turn(geyser, turn) }
  :overlap_between_turns(
    first_overlap_after_a_turn(seen) else panic("two full turns with no overlap grant the wish")
  )
}

// The earliest of the longest stretches of a sight. It has no ticks if that was never seen.
fn longest(sight: Sight, seen: [Frame]) -> Stretch {
  var best = Stretch { began: 0, ticks: 0 }, began = 0
  for at, frame in seen {
    if sight_of(frame) != sight { began = at + 1 }
    if at + 1 - began > best.ticks { best = Stretch { began, ticks: at + 1 - began } }
  }

  best
}

fn first_overlap_after_a_turn(seen: [Frame]) -> Int? {
  var has_had_a_turn = false
  for at, frame in seen {
    match sight_of(frame) {
      :both => if has_had_a_turn { return at }
      :only(geyser) => if is_steady(:only(geyser), seen, at) { has_had_a_turn = true }
      :nothing => {}
    }
  }

  none
}
