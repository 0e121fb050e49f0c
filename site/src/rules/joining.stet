// The ranger's look ahead for both together: whether Heron can still join Wren for long enough. It
// plays copies of the day on, in the real weather.
import ./day { Day, plumes }
import ./tour { Tour, a_wish_stays_granted }
import ./wish { sight_of }

// When letting go of Heron would grant the wish. `too_late` is only for this eruption of Wren's.
pub type Chance = now | not_yet | too_late

// This is none unless Wren is up alone, in front of a party that wants both.
pub fn chance_to_join(tour: Tour, day: Day) -> Chance? {
  if not could_join_wren(tour, day) { return none }
  if is_time_to_join(tour, day) { return Chance.now }
  if will_be_time_to_join(tour, day) or tour.is_granted(left_open(day, tour.leaves).film) {
    Chance.not_yet
  } else {
    Chance.too_late
  }
}

// `later` is the same day, played on with both vents open until the party has left.
pub proof fn joining_now_grants_the_wish(tour: Tour, day: Day, later: Day) {
  require later.weather == day.weather and later.length == day.length
  require later.now() >= tour.leaves and later.holds[..day.now()] == day.holds
  require every tick in day.now()..later.now() { later.holds[tick] is none }

  claim if chance_to_join(tour, day) returns some(:now) { tour.is_granted(later.film) }

  if chance_to_join(tour, day) returns some(:now) {
    spec foreseen = left_open_until_a_lull(day, tour.leaves)
    prove foreseen.film == later.film[..foreseen.now()]
    a_wish_stays_granted(tour, later.film, foreseen.now())
  }
}

fn could_join_wren(tour: Tour, day: Day) -> Bool {
  tour.wish == :together
    and tour.is_present(day.now())
    and sight_of(plumes(day.basin)) == :only(:wren)
}

// The wish has to come before a lull, since in one the ranger would ask for another hold.
fn is_time_to_join(tour: Tour, day: Day) -> Bool {
  tour.is_granted(left_open_until_a_lull(day, tour.leaves).film)
}

// Whether that time comes while Wren is still up, if Heron is held until then.
fn will_be_time_to_join(tour: Tour, take day: Day) -> Bool {
  while not day.is_over() {
    day.step(:heron)
    if not could_join_wren(tour, day) { break }
    if is_time_to_join(tour, day) { return true }
  }

  false
}

// The day as it will really go on if nothing more is held.
fn left_open(day: Day, until: Int) -> Day {
  claim goes_on_open(day, result) and result.now() <= max(day.now(), until)

  var later = day
  for tick in day.now()..min(until, day.length) {
    invariant goes_on_open(day, later) and later.now() == tick

    later.step(none)
  }

  later
}

// The same, but it stops as soon as both geysers are quiet.
fn left_open_until_a_lull(day: Day, until: Int) -> Day {
  claim goes_on_open(day, result) and result.now() <= max(day.now(), until)

  var later = day
  for tick in day.now()..min(until, day.length) {
    invariant goes_on_open(day, later) and later.now() == tick

    if sight_of(plumes(later.basin)) == :nothing { break }
    later.step(none)
  }

  later
}

// `later` is the same day, played on with nothing more held.
spec fn goes_on_open(day: Day, later: Day) -> Bool {
  later.weather == day.weather
    and later.length == day.length
    and day.now() <= later.now()
    and later.holds[..day.now()] == day.holds
    and every tick in day.now()..later.now() { later.holds[tick] is none }
}
