import ./geyser { Geyser }

fn granted(plan: Plan, holds: [Geyser?]) -> Int {
  var day = Day(plan.weather, plan.length)
  for tick in 0..plan.length { day.step(holds.get(tick) else none) }
  plan.tours.count(tour => tour.is_granted(day.film))
}

test "a day of open season has enough parties, who can all be pleased, but not by doing nothing" {
  set_time_limit(120s)
  Rehearsed { plan, coached, .. } = open_season(each(0..30))
  expect plan.tours.size >= 4
  expect granted(plan, coached.holds) == plan.tours.size and granted(plan, []) == 0
}

// A kept day of open season has only its seed, so dealing differently would change it.
test "a seed deals the day that it always has" {
  plan = open_season(1).plan
  expect plan.opens == 10 * 60 and plan.weather == Weather { seed: 702_921, inflow: 16, fire: 112 }
  expect plan.tours == [
    booking("Cedar Hill School", 3, :tall(:wren, 26), 65, 110),
    booking("The Haddad family", 6, :alternating, 140, 175),
    booking("The Bell Ringers", 4, :tall(:wren, 32), 215, 250),
    booking("The Night Nurses", 3, :together, 300, 345),
  ]
}

// A number that changes with any of a dealt day's weather, parties or rehearsed holds.
fn fingerprint(seed: Int) -> Int {
  Rehearsed { plan, coached, .. } = open_season(seed)
  var numbers: List<Int> = [plan.opens, plan.weather.seed, plan.weather.inflow, plan.weather.fire]
  for tour in plan.tours {
    numbers.extend([tour.people, tour.arrives, tour.leaves])
    numbers.extend(tour.name.bytes.map(byte => Int(byte)))
    numbers.push(match tour.wish {
      :tall(geyser, meters) => 100 * Int(geyser) + meters
      :alternating => 1
      :together => 2
    })
  }

  numbers.extend(coached.holds.map(held => held.map(geyser => 1 + Int(geyser)) else 0))
  fold(numbers)
}

fn fold(numbers: [Int]) -> Int {
  var folded = 0
  for number in numbers { folded = (folded * 31 + number) % 1_000_000_007 }
  folded
}

// If this fails, kept days have changed. Undo the change, and leave the number as it is.
test "a hundred seeds are dealt and rehearsed as they always have been" {
  set_time_limit(120s)
  expect fold(List.filled_by(100, seed => fingerprint(seed))) == 457_230_256
}
