import ./geyser { Geyser }

fn granted(plan: Plan, holds: [Geyser?]) -> Int {
  var day = Day(plan.weather, plan.length)
  for tick in 0..plan.length { day.step(holds.get(tick) else none) }
  plan.tours.count(tour => tour.is_granted(day.film))
}

test "a day of open season has enough parties, who can all be pleased, but not by doing nothing" {
  set_time_limit(120s)
  Rehearsed { plan, coached, .. } = open_season(each(0..30))
  expect plan.tours.size >= 4
  expect granted(plan, coached.holds) == plan.tours.size and granted(plan, []) == 0
}
