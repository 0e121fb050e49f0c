// How a tour's visit is going, in words.
import ./day { ticks_per_minute }
import ./geyser { Geyser }
import ./miss { miss_of }
import ./tour { Tour }
import ./week { Plan }
import ./wish { Frame, Wish, has_played_alone }

pub type Standing = expected | watching | granted | missed

// A tour is watching from the moment that the clock shows its arrival.
pub fn standing_of(tour: Tour, film: [Frame]) -> Standing {
  claim (result == :granted) == tour.is_granted(film)
  claim if result == :missed { film.size >= tour.leaves }

  if tour.is_granted(film) { return :granted }
  if film.size < tour.arrives {
    :expected
  } else if film.size < tour.leaves {
    :watching
  } else {
    :missed
  }
}

// The parties that are present, or else the next one due.
pub fn at_hand(tours: [Tour], now: Int) -> List<Tour> {
  spec is_anyone_here = any tour in tours { tour.is_present(now) }
  claim if is_anyone_here {
    every tour: Tour {
      result.has(tour) == (tours.has(tour) and tour.is_present(now))
    }
  }

  claim result.is_empty() == every tour in tours { tour.leaves <= now }
  claim if not is_anyone_here {
    result.size <= 1 and every next in result {
      tours.has(next)
        and now < next.arrives
        and every tour in tours { tour.arrives <= now or next.arrives <= tour.arrives }
    }
  }

  present = tours.filter(tour => tour.is_present(now))
  if not present.is_empty() { return present }
  next = tours.filter(tour => now < tour.arrives).min_by(tour => tour.arrives) else return []
  [next]
}

pub fn describe_wish(wish: Wish) -> Text {
  match wish {
    :tall(geyser, meters) => "{geyser.title} at {meters} m"
    :alternating => "One, then the other"
    :together => "Both together"
  }
}

pub fn describe_visit(plan: Plan, tour: Tour, film: [Frame]) -> Text {
  claim if describe_miss(plan, tour, film) is some(line) {
    result == "Left without their wish. {line}"
  }

  if tour.verdict(film) is :granted(tick) { return "Granted at {plan.clock(tick)}" }
  match standing_of(tour, film) {
    :expected => describe_countdown(tour, film.size)
    :watching => "{describe_countdown(tour, film.size)}. {so_far(tour.wish, tour.seen(film))}"
    else => if describe_miss(plan, tour, film) is some(line) {
      "Left without their wish. {line}"
    } else {
      "Left, and saw nothing"
    }
  }
}

// How close a party came to the wish that it left without. The list, the log and its postcard all
// give this line.
pub fn describe_miss(plan: Plan, tour: Tour, film: [Frame]) -> Text? {
  claim (result is not none) == (film.size >= tour.leaves and tour.verdict(film) == :glimpsed)

  match try miss_of(tour, film) {
    :too_low(geyser, began, meters, short_by) => "Closest: {geyser.title} at {plan.clock(tour.arrives + began)}, {meters} m, which is {short_by} m short."
    :no_plume(geyser) => "{geyser.title} didn't play."
    :brief_overlap(overlap) =>
      "Closest: both at {plan.clock(tour.arrives + overlap.began)}, for {span(overlap.ticks)}."
    :no_overlap => "They weren't up together."
    :brief_turn(geyser, turn) => "Closest: {geyser.title} alone at {plan.clock(tour.arrives + turn.began)}, for {span(turn.ticks)}."
    :no_turn(geyser) => "{geyser.title} didn't play alone."
    :overlap_between_turns(began) =>
      "They overlapped at {plan.clock(tour.arrives + began)}, between their turns."
  }
}

// The countdown to a party's arrival, or once it's here, to its departure.
pub fn describe_countdown(tour: Tour, now: Int) -> Text {
  if now < tour.arrives {
    "Due in {countdown(tour.arrives - now)}"
  } else {
    "Here for {countdown(tour.leaves - now)}"
  }
}

fn so_far(wish: Wish, seen: [Frame]) -> Text {
  match wish {
    :tall(geyser, _) => "Best so far: {tallest(geyser, seen)} m."
    :together => "It has to last 3 min."
    :alternating => match Geyser.all.first_where(geyser => has_played_alone(geyser, seen)) {
      some(first) => "Now {first.neighbor().title}, alone."
      none => "Each alone, for 3 min."
    }
  }
}

pub fn tallest(geyser: Geyser, seen: [Frame]) -> Int {
  claim every frame in seen { frame.of(geyser) <= result }
  claim if seen.is_empty() {
    result == 0
  } else {
    any frame in seen { frame.of(geyser) == result }
  }

  seen.map(frame => frame.of(geyser)).max() else 0
}

// A part of a minute counts as a whole one, so that a countdown never shows zero.
fn countdown(ticks: Int) -> Text { span(ticks.ceil_div(ticks_per_minute) * ticks_per_minute) }

// How long something lasted, in the whole minutes that really passed.
pub fn span(ticks: Int) -> Text {
  minutes = ticks / ticks_per_minute
  if minutes == 0 { return "under 1 min" }
  if minutes < 60 { return "{minutes} min" }
  if minutes % 60 == 0 { "{minutes / 60} h" } else { "{minutes / 60} h {minutes % 60} min" }
}
