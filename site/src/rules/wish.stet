// What visitors hope to see, and whether a stretch of the day shows it.
import ./geyser { Geyser, Pair }

// The height of each plume in meters, at one tick.
pub type Frame = Pair<Int>

pub type Wish = tall(geyser: Geyser, meters: Int) | alternating | together

// What's in the air.
pub type Sight = nothing | only(Geyser) | both

// A sight has to last this many ticks, which is three minutes, to count toward a pair.
pub const good_look = 15

pub fn sight_of(frame: Frame) -> Sight {
  claim (result == :both) == (frame.heron > 0 and frame.wren > 0)
  claim every geyser: Geyser {
    (result == :only(geyser)) == (frame.of(geyser) > 0 and frame.of(geyser.neighbor()) <= 0)
  }

  match (frame.heron > 0, frame.wren > 0) {
    (true, true) => :both
    (true, false) => :only(:heron)
    (false, true) => :only(:wren)
    (false, false) => :nothing
  }
}

pub fn tallest(geyser: Geyser, seen: [Frame]) -> Int {
  claim every frame in seen { frame.of(geyser) <= result }
  claim if seen.is_empty() {
    result == 0
  } else {
    any frame in seen { frame.of(geyser) == result }
  }

  seen.map(frame => frame.of(geyser)).max() else 0
}

// The wishes in plain terms: each is true of the frame that completes it.
pub spec fn completes(wish: Wish, seen: [Frame], at: Int) -> Bool {
  match wish {
    :tall(geyser, meters) => 0 <= at < seen.size and seen[at].of(geyser) >= meters
    :together => has_lasted(:both, seen, at)
    :alternating => any first: Geyser {
      has_lasted(:only(first.neighbor()), seen, at) and had_its_turn(first, seen, at)
    }
  }
}

pub spec fn has_lasted(sight: Sight, seen: [Frame], at: Int) -> Bool {
  good_look - 1 <= at < seen.size
    and every i in at + 1 - good_look..=at { sight_of(seen[i]) == sight }
}

// The geyser played alone earlier, and the two haven't overlapped since.
spec fn had_its_turn(geyser: Geyser, seen: [Frame], at: Int) -> Bool {
  0 <= at < seen.size and any turn in 0..=at {
    has_lasted(:only(geyser), seen, turn) and every i in turn..=at { sight_of(seen[i]) != :both }
  }
}

// The first frame by which the wish has come true.
pub fn Wish.granted_at(self, seen: [Frame]) -> Int? {
  claim if result is some(at) {
    0 <= at < seen.size
      and completes(self, seen, at)
      and every i in 0..at { not completes(self, seen, i) }
  } else {
    every i in 0..seen.size { not completes(self, seen, i) }
  }

  for at in 0..seen.size {
    if @is_completed(seen, at) { return at }
  }

  none
}

fn Wish.is_completed(self, seen: [Frame], at: Int) -> Bool {
  require 0 <= at < seen.size
  claim result == completes(self, seen, at)

  match self {
    :tall(geyser, meters) => seen[at].of(geyser) >= meters
    :together => is_steady(:both, seen, at)
    :alternating => {
      :only(second) = sight_of(seen[at]) else return false
      is_steady(:only(second), seen, at) and has_played_alone(second.neighbor(), seen[..=at])
    }
  }
}

pub fn is_steady(sight: Sight, seen: [Frame], at: Int) -> Bool {
  require at < seen.size
  claim result == has_lasted(sight, seen, at)

  at >= good_look - 1 and seen[at + 1 - good_look..=at].all(frame => sight_of(frame) == sight)
}

// Whether the geyser has had a turn of its own since the two last overlapped.
pub fn has_played_alone(geyser: Geyser, seen: [Frame]) -> Bool {
  claim result == had_its_turn(geyser, seen, seen.size - 1)

  latest_turn(geyser, seen) is not none
}

// The last frame of the latest such turn.
pub fn latest_turn(geyser: Geyser, seen: [Frame]) -> Int? {
  claim (result is not none) == had_its_turn(geyser, seen, seen.size - 1)
  claim if result is some(turn) {
    has_lasted(:only(geyser), seen, turn)
      and every i in turn..seen.size { sight_of(seen[i]) != :both }
  }

  for at in reverse 0..seen.size {
    if sight_of(seen[at]) == :both { return none }
    if is_steady(:only(geyser), seen, at) { return at }
  }

  none
}
