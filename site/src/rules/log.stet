// The ranger's log, written up from the day's film.
import ./day { Day, ticks_per_minute }
import ./durations { span }
import ./eruption { Eruption, eruptions }
import ./geyser { Geyser }
import ./miss_words { describe_miss }
import ./tour { Tour }
import ./visit_words { describe_glimpse, describe_wish }
import ./week { Plan }
import ./wish { Frame }

pub data Entry { tick: Int, words: Text }

// A shorter hold than this escapes the ranger's notice.
const long_hold = 20 * ticks_per_minute

pub fn write_log(plan: Plan, day: Day) -> List<Entry> {
  all = eruptions(day.film)
  booked = plan.tours.size.with_noun("party", "parties")
  var entries: List<Entry> = [
    Entry { tick: 0, words: "Opened the gate, with {booked} in the book." },
  ]
  for tour in plan.tours { entries.push(visit_entry(plan, tour, day.film)) }
  if hold_entry(day.holds) is some(entry) { entries.push(entry) }
  if all.max_by(eruption => eruption.meters) is some(best) {
    entries.push(record_entry(plan, best))
  }

  entries.push(closing_entry(plan, day, all))
  entries.sorted_by(entry => entry.tick)
}

// The parties that were there for any part of an eruption.
pub fn witnesses(tours: [Tour], eruption: Eruption) -> List<Tour> {
  claim if eruption.starts < eruption.ends {
    every tour: Tour {
      result.has(tour)
        == (tours.has(tour)
          and any tick in eruption.starts..eruption.ends { tour.is_present(tick) })
    }
  }

  tours.filter(tour => tour.arrives < eruption.ends and eruption.starts < tour.leaves)
}

fn visit_entry(plan: Plan, tour: Tour, film: [Frame]) -> Entry {
  claim if describe_miss(plan, tour, film) is some(line) { result.words.ends_with(line) }

  outcome = match tour.verdict(film) {
    :granted(tick) => "Got it at {plan.clock(tick)}."
    :glimpsed => "Saw only {describe_glimpse(tour.seen(film))}."
    :saw_nothing => "Not a drop in {span(tour.leaves - tour.arrives)}."
  }

  var words = "{tour.name} came for {describe_wish(tour.wish).in_a_sentence}. {outcome}"
  if describe_miss(plan, tour, film) is some(line) { words.add(" {line}") }
  Entry { tick: tour.arrives, words }
}

fn hold_entry(holds: [Geyser?]) -> Entry? {
  var longest = 0, began = 0, entry: Entry? = none
  for tick, held in holds {
    if tick > 0 and holds[tick - 1] != held { began = tick }
    geyser = held else continue
    length = tick + 1 - began
    if length <= longest or length < long_hold { continue }
    longest = length
    entry = Entry {
      tick: began,
      words: "Not a wisp from {geyser.title} for {span(length)}. Found a handprint on the cone.",
    }
  }

  entry
}

fn record_entry(plan: Plan, best: Eruption) -> Entry {
  audience = if witnesses(plan.tours, best).is_empty() { " Only I saw it." } else { "" }
  Entry {
    tick: best.peak,
    words: "Tallest of the day: {best.geyser.title}, {best.meters} m.{audience}",
  }
}

fn closing_entry(plan: Plan, day: Day, all: [Eruption]) -> Entry {
  unseen = all.count(eruption => witnesses(plan.tours, eruption).is_empty())
  barrels = day.basin.ledger.erupted.heron + day.basin.ledger.erupted.wren
  tally = "{all.size.with_noun("eruption", "eruptions")} threw {barrels.with_commas()} barrels"
  Entry { tick: day.now(), words: "Locked up. {tally}, and {unseen} played to an empty boardwalk." }
}
