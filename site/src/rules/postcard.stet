// What a party photographs and writes home. Both come only from the frames that it saw.
import ./geyser { Geyser }
import ./log { describe_glimpse }
import ./progress { span, tallest }
import ./tour { Tour }
import ./wish { Frame, Wish, latest_turn, sight_of }

// The ticks at which the pictures were taken. A pair that took turns gets a picture each.
pub fn photographs(tour: Tour, film: [Frame]) -> List<Int> {
  claim every tick in result { tour.is_present(tick) and tick < film.size }

  seen = tour.seen(film)
  if seen.is_empty() { return [] }
  :granted(granted) = tour.verdict(film) else {
    at = if tour.verdict(film) == :glimpsed { best(seen, :either) } else { seen.size / 2 }
    return [tour.arrives + at]
  }

  match tour.wish {
    :tall(geyser, _) => [tour.arrives + best(seen, :height(geyser))]
    :together => [tour.arrives + best(seen, :both)]
    :alternating => {
      (first, second) = best_of_each_turn(seen, granted - tour.arrives)
      [tour.arrives + first, tour.arrives + second]
    }
  }
}

// A frame from each of the two turns that granted "one, then the other" at the frame `granted`.
fn best_of_each_turn(seen: [Frame], granted: Int) -> (Int, Int) {
  :only(second) = sight_of(seen[granted]) else panic("a turn ends the pair")
  earlier = latest_turn(second.neighbor(), seen[..=granted]) else panic("a turn begins the pair")
  (best_of_stretch(seen, earlier), best_of_stretch(seen, granted))
}

// The best of the unbroken stretch of frames that have the same sight as the frame `at`.
fn best_of_stretch(seen: [Frame], at: Int) -> Int {
  sight = sight_of(seen[at])
  var from = at, to = at + 1
  while from > 0 and sight_of(seen[from - 1]) == sight { from -= 1 }
  while to < seen.size and sight_of(seen[to]) == sight { to += 1 }
  from + best(seen[from..to], :either)
}

// What a photographer is looking for.
type Subject = either | both | height(Geyser)

fn Subject.score(self, frame: Frame) -> Int {
  match self {
    :either => max(frame.heron, frame.wren)
    :both => min(frame.heron, frame.wren)
    :height(geyser) => frame.of(geyser)
  }
}

// Among frames that are equally good, the last has the most steam in it.
fn best(seen: [Frame], subject: Subject) -> Int {
  require not seen.is_empty()
  claim 0 <= result < seen.size

  var found = 0
  for at in 1..seen.size {
    if subject.score(seen[at]) >= subject.score(seen[found]) { found = at }
  }

  found
}

// `voice` picks the wording, so that neighboring cards differ.
pub fn message(tour: Tour, film: [Frame], voice: Int) -> Text {
  seen = tour.seen(film)
  choices = match tour.verdict(film) {
    :granted(_) => delight(tour.wish, seen)
    :glimpsed => [
      "We saw {describe_glimpse(seen)}. Not quite what we came for, but the sandwiches were good.",
      "Got {describe_glimpse(seen)}. The brochure had promised a little more. Maybe next year!",
      "Saw {describe_glimpse(seen)}, and not the show that we'd hoped for. Lovely trees, though.",
    ]
    :saw_nothing => [
      "Looked at two holes for {span(seen.size)}. Wish you were here instead.",
      "Not a drop in {span(seen.size)}. Apparently we should have been here earlier.",
      "Waited {span(seen.size)} and saw a squirrel. The mountain looked rather sorry about it.",
    ]
  }

  choices[voice.floor_mod(choices.size)]
}

fn delight(wish: Wish, seen: [Frame]) -> List<Text> {
  match wish {
    :tall(geyser, _) => [
      "{geyser.title} went up {tallest(geyser, seen)} meters! Soaked to the skin and never happier.",
      "{tallest(geyser, seen)} meters! We only asked for a tall one. {geyser.title} took a hat with it.",
      "The ground hummed, and there was {geyser.title}, {tallest(geyser, seen)} meters high. Still deaf.",
    ]
    :together => [
      "BOTH AT ONCE! We didn't know which way to look, and ran out of film.",
      "The two of them up together, with us in the middle. You'd swear that it was arranged.",
      "A duet! Nobody said a word the whole way home.",
    ]
    :alternating => [
      "First one and then the other, as polite as you like. Better manners than your uncle.",
      "They take turns! One bows out and the other steps up. How do they know?",
      "One called and the other answered. We're sure that the mountain smiled.",
    ]
  }
}
