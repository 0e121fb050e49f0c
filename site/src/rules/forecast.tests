import ./eruption { eruptions }
import ./helpers { play, solution }
import ./weather { Weather }
import ./week { Weekday }

test "the height that's promised for a held geyser is the height that it reaches" {
  plan = each(Weekday.all).plan()
  geyser = each(Geyser.all)
  minutes = each(30, 90, 150)
  holds = [(geyser, 0, minutes)]
  promised = height_if_released(play(plan, holds, minutes: minutes), geyser)
  after = play(plan, holds, minutes: minutes + 30).film[minutes * ticks_per_minute..].list()
  blast = eruptions(after).first_where(it => it.geyser == geyser and it.starts == 0)
  expect promised == blast?.meters
}

// The top of the eruption that begins at once if the hand is lifted, however long it lasts.
fn height_reached(take day: Day, geyser: Geyser, next_held: Geyser? = none) -> Int? {
  var highest: Int? = none
  while not day.is_over() {
    day.step(next_held)
    meters = day.film[day.now() - 1].of(geyser)
    if meters == 0 { break }
    highest = max(highest else 0, meters)
  }

  highest
}

// Plays a day, and returns the ticks at which letting go wouldn't give what's promised.
fn broken_promises(weather: Weather, holds: [Geyser?]) -> List<Int> {
  var day = Day(weather, holds.size), broken: List<Int> = []
  for held in holds {
    day.step(held)
    geyser = held else continue
    if height_if_released(day, geyser) != height_reached(day, geyser) { broken.push(day.now()) }
  }

  broken
}

// The average weather would give 44 m.
test "the promise allows for the weather that's really coming" {
  day = play(Weekday.tuesday.plan(), [(Geyser.heron, 0, 220)], minutes: 220)
  expect day.now() == 1100
  expect height_if_released(day, :heron) == 43 and height_reached(day, :heron) == 43
}

test "the promise is kept at every tick of the week, for a geyser that's held from opening" {
  plan = each(Weekday.all).plan()
  holds = List.filled(plan.length, some(each(Geyser.all)))
  expect broken_promises(plan.weather, holds).is_empty()
}

test "the promise is kept at every tick of a winning day" {
  weekday = each(Weekday.all)
  day = play(weekday.plan(), solution(weekday))
  expect broken_promises(day.weather, day.holds).is_empty()
}

type Stretches = List<(Geyser?, u8)> where it.size <= 8

test "the promise is kept in any season's weather, whatever was held before" (
  seed: u16,
  stretches: Stretches,
) {
  weather = Weather { seed, inflow: 9 + seed % 14, fire: 92 + seed % 34 }

  // Nothing is ready for the first 40 minutes or so.
  holds = List<Geyser?>.filled(200, none)
    + stretches.flat_map(((held, ticks)) => List.filled(ticks, held))
  expect broken_promises(weather, holds).is_empty()
}

test "moving the hand straight to the other geyser never costs height, and adds a meter at most" {
  set_time_limit(120s)
  weekday = each(Weekday.all)
  plan = weekday.plan()
  holds = each(
    play(plan, solution(weekday)).holds,
    List.filled(plan.length, some(Geyser.heron)),
    List.filled(plan.length, some(Geyser.wren)),
  )
  var day = Day(plan.weather, plan.length)
  for held in holds {
    day.step(held)
    geyser = held else continue
    promised = height_if_released(day, geyser) else continue
    reached = height_reached(day, geyser, next_held: geyser.neighbor()) else 0
    expect promised <= reached <= promised + 1
  }
}

test "the first eruption of a day is forecast to within a quarter of an hour" {
  plan = each(Weekday.all).plan()
  guess = eruptions(forecast(play(plan, [], minutes: 0), none))[0]
  truth = eruptions(play(plan, []).film)[0]
  expect guess.geyser == truth.geyser and (guess.starts - truth.starts).abs() <= 75
}

test "a geyser that's held isn't forecast to erupt" {
  frames = forecast(play(Weekday.monday.plan(), [], minutes: 0), :wren)
  expect frames.size == 450
  expect frames.all(frame => frame.wren == 0) and frames.any(frame => frame.heron > 0)
}

test "the forecast covers the next 90 minutes, or up to closing" {
  plan = Weekday.monday.plan()
  day = play(plan, [], minutes: 200)
  expect plan.clock(day.now()) == "12:20 pm"
  frames = forecast(day, none)
  expect frames.size == 90 * ticks_per_minute
  heron = eruptions(frames).first_where(it => it.geyser == :heron) else panic("Heron is forecast")
  expect 0 < heron.starts < 40 * ticks_per_minute

  later = play(plan, [], minutes: 300)
  expect plan.clock(later.now()) == "2:00 pm"
    and forecast(later, none).size == 60 * ticks_per_minute
  expect forecast(play(plan, []), none).is_empty()
}
