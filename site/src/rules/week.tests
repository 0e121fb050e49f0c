import ./day { Day }
import ./eruption { eruptions }
import ./geyser { Geyser }
import ./helpers { play, solution }

test "every wish of every day can be granted, even two minutes early or late" {
  weekday = each(Weekday.all)
  slip = each(-2, 0, 2)
  holds = solution(weekday).map(((geyser, from, to)) => (geyser, from + slip, to + slip))
  day = play(weekday.plan(), holds)
  expect weekday.plan().tours.all(tour => tour.is_granted(day.film))
}

test "a spirit who does nothing grants nothing" {
  plan = each(Weekday.all).plan()
  day = play(plan, [])
  expect not plan.tours.any(tour => tour.is_granted(day.film))
}

test "the geysers do the same whoever is booked" {
  plan = Weekday.friday.plan()
  holds = solution(:friday)
  expect play(Plan { ..plan, tours: [] }, holds).film == play(plan, holds).film
}

test "the clock passes noon and midnight" {
  expect monday.clock(0) == "9:00 am" and monday.clock(29) == "9:05 am"
  expect monday.clock(899) == "11:59 am" and monday.clock(900) == "12:00 pm"
  expect monday.clock(1225) == "1:05 pm" and sunday.clock(sunday.length) == "12:00 am"
}

test "the week ends on Sunday" {
  expect Weekday.monday.next() == Weekday.tuesday and Weekday.sunday.next() is none
}

// The ticks that a chamber takes to come to the boil, on a day with no holds.
fn time_to_boil(plan: Plan, geyser: Geyser) -> Int {
  var day = Day(plan.weather, plan.length)
  while not day.basin.chambers.of(geyser).is_boiling() { day.step(none) }
  day.now()
}

// The barrels in the chambers, added up over each tick of the first six hours.
fn fullness(plan: Plan) -> Int {
  var day = Day(plan.weather, 6 * ticks_per_hour), barrels = 0
  while not day.is_over() {
    day.step(none)
    barrels += Geyser.all.sum(geyser => day.basin.chambers.of(geyser).water.barrels)
  }

  barrels
}

test "what the outlooks say of the geysers is so" {
  plans = Weekday.all.map(weekday => weekday.plan())
  expect time_to_boil(tuesday, :heron) > time_to_boil(tuesday, :wren)
  expect time_to_boil(tuesday, :heron) > time_to_boil(monday, :heron)
  expect plans.max_by(plan => time_to_boil(plan, :heron))?.title == "Wednesday"
  expect plans.max_by(fullness)?.title == "Wednesday"
  expect plans.min_by(fullness)?.title == "Thursday"
  expect plans.max_by(plan => eruptions(play(plan, []).film).size)?.title == "Saturday"
}
