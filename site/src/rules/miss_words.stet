// The line that tells a party of its miss.
import ./durations { span }
import ./miss { miss_of }
import ./tour { Tour }
import ./week { Plan }
import ./wish { Frame }

// How close a party came to the wish that it left without. The list, the log and its postcard all
// give this line.
pub fn describe_miss(plan: Plan, tour: Tour, film: [Frame]) -> Text? {
  claim (result is not none) == (film.size >= tour.leaves and tour.verdict(film) == :glimpsed)

  match try miss_of(tour, film) {
    :too_low(geyser, began, meters, short_by) => "Closest: {geyser.title} at {plan.clock(tour.arrives + began)}, {meters} m, which is {short_by} m short."
    :no_plume(geyser) => "{geyser.title} didn't play."
    :brief_overlap(overlap) =>
      "Closest: both at {plan.clock(tour.arrives + overlap.began)}, for {span(overlap.ticks)}."
    :no_overlap => "They weren't up together."
    :brief_turn(geyser, turn) => "Closest: {geyser.title} alone at {plan.clock(tour.arrives + turn.began)}, for {span(turn.ticks)}."
    :no_turn(geyser) => "{geyser.title} didn't play alone."
    :overlap_between_turns(began) =>
      "They overlapped at {plan.clock(tour.arrives + began)}, between their turns."
  }
}
