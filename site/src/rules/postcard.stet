// What a party photographs and writes home. Both come only from the frames that it saw.
import ./durations { span }
import ./geyser { Geyser }
import ./tour { Tour }
import ./visit_words { describe_glimpse }
import ./wish { Frame, Wish, completes, has_lasted, latest_turn, sight_of, tallest }

// The ticks at which the pictures were taken. A pair that took turns gets a picture each.
pub fn photographs(tour: Tour, film: [Frame]) -> List<Int> {
  claim every tick in result { tour.is_present(tick) and tick < film.size }
  claim result.is_empty() == (film.size <= tour.arrives)

  // The pictures bear out the verdict.
  spec watched = tour.seen(film)
  claim if tour.verdict(film) is :granted(tick) {
    if tour.wish == :alternating {
      result.size == 2
        and show_the_turns(
          watched,
          tick - tour.arrives,
          result[0] - tour.arrives,
          result[1] - tour.arrives,
        )
    } else {
      result.size == 1 and shows_the_wish(tour.wish, watched, film[result[0]])
    }
  }

  claim if tour.verdict(film) == :glimpsed {
    result.size == 1 and sight_of(film[result[0]]) != :nothing
  }

  seen = tour.seen(film)
  if seen.is_empty() { return [] }
  :granted(granted) = tour.verdict(film) else {
    at = if tour.verdict(film) == :glimpsed { best(seen, :either) } else { seen.size / 2 }
    return [tour.arrives + at]
  }

  match tour.wish {
    :tall(geyser, _) => [tour.arrives + best(seen, :height(geyser))]
    :together => [tour.arrives + best(seen, :both)]
    :alternating => {
      (first, second) = best_of_each_turn(seen, granted - tour.arrives)
      [tour.arrives + first, tour.arrives + second]
    }
  }
}

// A tall plume is shown at the tallest that the party saw it.
spec fn shows_the_wish(wish: Wish, seen: [Frame], picture: Frame) -> Bool {
  :tall(geyser, meters) = wish else return sight_of(picture) == :both
  picture.of(geyser) >= meters and every frame in seen { frame.of(geyser) <= picture.of(geyser) }
}

// The second picture is of the turn that granted the wish. The first is of an earlier full turn by
// the other geyser, and the two don't overlap in between.
spec fn show_the_turns(seen: [Frame], granted: Int, first: Int, second: Int) -> Bool {
  0 <= first < second < seen.size
    and (every i in first..=second { sight_of(seen[i]) != :both })
    and any geyser: Geyser {
      is_of_turn(geyser.neighbor(), seen, second, granted)
        and any turn in 0..granted { is_of_turn(geyser, seen, first, turn) }
    }
}

// The geyser has played alone for three minutes by the frame `turn`, and is alone all the way
// between that and the picture.
spec fn is_of_turn(geyser: Geyser, seen: [Frame], picture: Int, turn: Int) -> Bool {
  has_lasted(:only(geyser), seen, turn)
    and every i in min(picture, turn)..=max(picture, turn) { sight_of(seen[i]) == :only(geyser) }
}

// A frame from each of the two turns that granted "one, then the other" at the frame `granted`.
fn best_of_each_turn(seen: [Frame], granted: Int) -> (Int, Int) {
  proved require completes(:alternating, seen, granted)
  claim never panics
  claim show_the_turns(seen, granted, result.0, result.1)

  :only(second) = sight_of(seen[granted]) else panic("a turn ends the pair")
  earlier = latest_turn(second.neighbor(), seen[..=granted]) else panic("a turn begins the pair")
  pictures = (best_of_stretch(seen, earlier), best_of_stretch(seen, granted))
  prove is_of_turn(second.neighbor(), seen, pictures.0, earlier)
  pictures
}

// The best of the unbroken stretch of frames that have the same sight as the frame `at`.
fn best_of_stretch(seen: [Frame], at: Int) -> Int {
  require 0 <= at < seen.size
  claim 0 <= result < seen.size
  claim every i in min(at, result)..=max(at, result) { sight_of(seen[i]) == sight_of(seen[at]) }

  sight = sight_of(seen[at])
  var from = at, to = at + 1
  while from > 0 and sight_of(seen[from - 1]) == sight { from -= 1 }
  while to < seen.size and sight_of(seen[to]) == sight { to += 1 }
  from + best(seen[from..to], :either)
}

// What a photographer is looking for.
type Subject = either | both | height(Geyser)

fn Subject.score(self, frame: Frame) -> Int {
  match self {
    :either => max(frame.heron, frame.wren)
    :both => min(frame.heron, frame.wren)
    :height(geyser) => frame.of(geyser)
  }
}

// Among frames that are equally good, the last has the most steam in it.
fn best(seen: [Frame], subject: Subject) -> Int {
  require not seen.is_empty()
  claim 0 <= result < seen.size
  claim every frame in seen { subject.score(frame) <= subject.score(seen[result]) }

  var found = 0
  for at in 1..seen.size {
    if subject.score(seen[at]) >= subject.score(seen[found]) { found = at }
  }

  found
}

// `voice` picks the wording, so that neighboring cards differ.
pub fn message(tour: Tour, film: [Frame], voice: Int) -> Text {
  seen = tour.seen(film)
  choices = match tour.verdict(film) {
    :granted(_) => delight(tour.wish, seen)
    :glimpsed => [
      "We saw {describe_glimpse(seen)}. Not quite what we came for, but the sandwiches were good.",
      "Got {describe_glimpse(seen)}. The brochure had promised a little more. Maybe next year!",
      "Saw {describe_glimpse(seen)}, and not the show that we'd hoped for. Lovely trees, though.",
    ]
    :saw_nothing => [
      "Looked at two holes for {span(seen.size)}. Wish you were here instead.",
      "Not a drop in {span(seen.size)}. Apparently we should have been here earlier.",
      "Waited {span(seen.size)} and saw a squirrel. The mountain looked rather sorry about it.",
    ]
  }

  choices[voice.floor_mod(choices.size)]
}

// Change whatever you like before a party arrives or after it leaves, and its card is the same.
pub proof fn tells_only_of_the_visit(tour: Tour, film: [Frame], other: [Frame], voice: Int) {
  require film.size == other.size
  require every tick in 0..film.size {
    if tour.is_present(tick) { film[tick] == other[tick] }
  }

  claim photographs(tour, film) == photographs(tour, other)
  claim message(tour, film, voice) == message(tour, other, voice)
}

fn delight(wish: Wish, seen: [Frame]) -> List<Text> {
  match wish {
    :tall(geyser, _) => [
      "{geyser.title} went up {tallest(geyser, seen)} meters! Soaked to the skin and never happier.",
      "{tallest(geyser, seen)} meters! We only asked for a tall one. {geyser.title} took a hat with it.",
      "The ground hummed, and there was {geyser.title}, {tallest(geyser, seen)} meters high. Still deaf.",
    ]
    :together => [
      "BOTH AT ONCE! We didn't know which way to look, and ran out of film.",
      "The two of them up together, with us in the middle. You'd swear that it was arranged.",
      "A duet! Nobody said a word the whole way home.",
    ]
    :alternating => [
      "First one and then the other, as polite as you like. Better manners than your uncle.",
      "They take turns! One bows out and the other steps up. How do they know?",
      "One called and the other answered. We're sure that the mountain smiled.",
    ]
  }
}
