// How a day of open season is rehearsed. WHAT THIS HOLDS MUST NEVER CHANGE: a kept day has only its
// seed, and the rehearsal decides which parties that seed deals.
//
// It began as the ranger's coaching, and is kept apart from advice.stet on purpose, so that the
// ranger is free to get better. Don't share code between the two. It does rest on the basin, the
// wishes and `height_if_released`, and season.tests fails if a change to those deals other days.
import ./day { Day, ticks_per_minute }
import ./forecast { height_if_released }
import ./geyser { Geyser }
import ./tour { Tour }
import ./wish { has_played_alone }

// How long before a party is due its hold begins.
const lead_for_height = 60 * ticks_per_minute
const lead_for_pair = 50 * ticks_per_minute

// It thinks only of the first party that's still to be pleased.
pub fn rehearsed_hold(tours: [Tour], day: Day) -> Geyser? {
  tour = try tours.first_where(tour => day.now() < tour.leaves and not tour.is_granted(day.film))
  (geyser, lead) = match tour.wish {
    :tall(named, _) => (named, lead_for_height)
    :together | :alternating => (Geyser.heron, lead_for_pair)
  }

  if tour.arrives - day.now() > lead or day.basin.chambers.of(geyser).is_erupting() { return none }
  if is_time_to_let_go(tour, day) { none } else { geyser }
}

fn is_time_to_let_go(tour: Tour, day: Day) -> Bool {
  (heron, wren) = (day.basin.chambers.heron, day.basin.chambers.wren)
  match tour.wish {
    :tall(geyser, meters) =>
      tour.is_present(day.now()) and (height_if_released(day, geyser) else 0) >= meters
    :together => tour.is_present(day.now()) and wren.is_erupting() and heron.is_ready()
    :alternating => has_played_alone(:wren, tour.seen(day.film)) and not wren.is_erupting()
  }
}
