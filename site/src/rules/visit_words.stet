// The words for a wish, and for how a visit is going. Those for a near miss are in miss_words.stet.
import ./durations { countdown }
import ./geyser { Geyser }
import ./miss_words { describe_miss }
import ./standing { standing_of }
import ./tour { Tour }
import ./week { Plan }
import ./wish { Frame, Wish, has_played_alone, tallest }

pub data WishWords { alone: Text, in_a_sentence: Text }

pub fn describe_wish(wish: Wish) -> WishWords {
  match wish {
    :tall(geyser, meters) => {
      words = "{geyser.title} at {meters} m"
      WishWords { alone: words, in_a_sentence: words }
    }
    :alternating => WishWords {
      alone: "One, then the other",
      in_a_sentence: "one and then the other",
    }
    :together => WishWords { alone: "Both together", in_a_sentence: "both together" }
  }
}

// Such as "Heron at 31 m and Wren at 20 m".
pub fn describe_glimpse(seen: [Frame]) -> Text {
  Geyser.all
    .filter(geyser => tallest(geyser, seen) > 0)
    .map(geyser => "{geyser.title} at {tallest(geyser, seen)} m")
    .join(" and ")
}

pub fn describe_visit(plan: Plan, tour: Tour, film: [Frame]) -> Text {
  claim if describe_miss(plan, tour, film) is some(line) {
    result == "Left without their wish. {line}"
  }

  if tour.verdict(film) is :granted(tick) { return "Granted at {plan.clock(tick)}" }
  match standing_of(tour, film) {
    :expected => describe_countdown(tour, film.size)
    :watching => "{describe_countdown(tour, film.size)}. {so_far(tour.wish, tour.seen(film))}"
    else => if describe_miss(plan, tour, film) is some(line) {
      "Left without their wish. {line}"
    } else {
      "Left, and saw nothing"
    }
  }
}

// The countdown to a party's arrival, or once it's here, to its departure.
pub fn describe_countdown(tour: Tour, now: Int) -> Text {
  if now < tour.arrives {
    "Due in {countdown(tour.arrives - now)}"
  } else {
    "Here for {countdown(tour.leaves - now)}"
  }
}

fn so_far(wish: Wish, seen: [Frame]) -> Text {
  match wish {
    :tall(geyser, _) => "Best so far: {tallest(geyser, seen)} m."
    :together => "It has to last 3 min."
    :alternating => match Geyser.all.first_where(geyser => has_played_alone(geyser, seen)) {
      some(first) => "Now {first.neighbor().title}, alone."
      none => "Each alone, for 3 min."
    }
  }
}
