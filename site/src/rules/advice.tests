import ./week { Weekday }
import ./wish { Wish }

// How many wishes are granted by someone who does as they're told, some ticks late.
fn granted_by_following(weekday: Weekday, lag: Int) -> Int {
  plan = weekday.plan()
  var day = Day(plan.weather, plan.length), told: List<Geyser?> = []
  for tick in 0..plan.length {
    told.push(next_step(plan.tours, day).vent())
    day.step(told[max(0, tick - lag)])
  }

  plan.tours.count(tour => tour.is_granted(day.film))
}

test "following the ranger wins each day that's coached, even a second late" {
  weekday = each(Weekday.all.filter(it => it.plan().is_coached))
  expect granted_by_following(weekday, each(0, 10, 20)) == weekday.plan().tours.size
}

test "a double booking needs more than the ranger's way" {
  expect granted_by_following(:friday, 0) < Weekday.friday.plan().tours.size
}

test "the words suit what's being held" {
  step = Step.hold(:wren, "It helps.", "noon")
  expect step.words(none) == "Hold Wren shut. It helps." and step.words(:heron) == step.words(none)
  expect step.words(:wren) == "Keep holding Wren until noon."
  expect Step.wait(:heron, "Not yet.").words(:heron) == "Not yet. Keep holding Heron."
  expect Step.wait(:heron, "Not yet.").words(:wren) == "Hold Heron shut. Not yet."
  expect Step.release("Ready.").words(:heron) == "Ready. Release Heron now!"
  expect Step.rest("Done.").words(:heron) == "You can release Heron. Done."
}

// All that the ranger may say, each with what has to be so at the time. A new line fails until it's
// here.
fn is_borne_out(why: Str, tours: [Tour], day: Day) -> Bool {
  waiting = tours.filter(tour => day.now() < tour.leaves and not tour.is_granted(day.film))
  here = waiting.filter(tour => tour.is_present(day.now()))
  want_both = here.filter(tour => tour.wish == :together)
  (heron, wren) = (day.basin.chambers.heron, day.basin.chambers.wren)
  match why {
    "That's everyone for today." => waiting.is_empty()
    "Nothing to do yet. Let the chambers fill and warm." => here.is_empty()
    "Let Heron play." => heron.is_erupting()
    "Let Wren play." => wren.is_erupting()
    "They're here, and it's ready." => here.any(tour => is_granted_by_letting_go(tour, day))
    "Wren is up, and they want both." =>
      wren.is_erupting() and want_both.any(tour => gets_both(tour, day))
    "Wren is up, but this isn't the moment." =>
      wren.is_erupting() and want_both.any(tour => not gets_both_in_this_eruption(tour, day))
    "Wren is up, but it's too late for three minutes of both from this eruption." =>
      wren.is_erupting() and want_both.any(tour => is_too_late(tour, day))
    "Wren has had its turn." =>
      not wren.is_erupting() and here.any(tour => tour.seen(day.film).any(it => it.wren > 0))
    "The next party wants them to take turns." => waiting.first()?.wish == Wish.alternating

    // These two are lessons, which the tests below try.
    "That builds height up to a point, after which it can fall, so watch the height that's shown." =>
      true

    // This goes on "until Wren erupts in front of them", which would be a call if Wren were up.
    "It will wait, and once it boils, its hot water can hurry Wren." =>
      not wren.is_erupting() or want_both.is_empty()
    else => false
  }
}

// The party is given time to stay for the plume's rise.
fn is_granted_by_letting_go(tour: Tour, take day: Day) -> Bool {
  for _ in 0..ticks_per_minute * 3 { day.step(none) }
  Tour { ..tour, leaves: day.length }.is_granted(day.film)
}

// Whether letting go now, and holding nothing more, grants the wish before the party leaves.
fn gets_both(tour: Tour, take day: Day) -> Bool {
  while day.now() < tour.leaves { day.step(none) }
  tour.is_granted(day.film)
}

fn is_wren_up_for(tour: Tour, day: Day) -> Bool {
  day.now() < tour.leaves and day.basin.chambers.wren.is_erupting()
}

fn gets_both_in_this_eruption(tour: Tour, take day: Day) -> Bool {
  while is_wren_up_for(tour, day) { day.step(none) }
  tour.is_granted(day.film)
}

// Letting go now never grants it, and letting go later doesn't before Wren stops.
fn is_too_late(tour: Tour, take day: Day) -> Bool {
  if gets_both(tour, day) { return false }
  while is_wren_up_for(tour, day) {
    day.step(:heron)
    if gets_both_in_this_eruption(tour, day) { return false }
  }

  true
}

fn reason(step: Step) -> Text {
  match step {
    :rest(words) | :release(words) | :hold(_, words, _) | :wait(_, words) => words
  }
}

type Stretches = List<(Geyser?, u8)> where it.size <= 8

test "all that the ranger says is so, whatever the player did before starting to listen" (
  stretches: Stretches,
) {
  plan = each(Weekday.all.filter(it => it.plan().is_coached)).plan()
  own_holds = stretches.flat_map(((held, ticks)) => List.filled(ticks, held))
  var day = Day(plan.weather, plan.length), untrue = Set<Text>()
  while not day.is_over() {
    step = next_step(plan.tours, day)
    if not is_borne_out(reason(step), plan.tours, day) { untrue.add(reason(step)) }
    day.step(own_holds.get(day.now()) else step.vent())
  }

  expect untrue == Set<Text>()
}

// A visit at any time and of any length meets Wren at every stage of an eruption.
test "the ranger is right about both together, and whoever heeds a call gets the wish" (
  stretches: Stretches,
  arrives: u8,
  stays: u8,
) {
  plan = each(Weekday.all.filter(it => it.plan().is_coached)).plan()
  own_holds = stretches.flat_map(((held, ticks)) => List.filled(ticks, held))
  from = 300 + 3 * Int(arrives)
  tour = Tour { name: "", people: 2, wish: :together, arrives: from, leaves: from + 1 + stays }
  var day = Day(plan.weather, plan.length), untrue = Set<Text>(), was_called = false
  while day.now() < tour.leaves {
    step = next_step([tour], day)
    if not is_borne_out(reason(step), [tour], day) { untrue.add(reason(step)) }
    if step is :release(_) { was_called = true }
    day.step(if was_called { step.vent() } else { own_holds.get(day.now()) else step.vent() })
  }

  expect untrue == Set<Text>()
  expect tour.is_granted(day.film) or not was_called
}

test "the call stops at the tick when three minutes no longer fit, before Wren stops or they leave" {
  plan = Weekday.monday.plan()
  held = Day.played(plan.weather, plan.length, List.filled(900, some(Geyser.heron)))
  up = held.film[600..].find_where(frame => frame.wren > 0) else panic("Wren erupts")
  lasts = held.film[600 + up..].find_where(frame => frame.wren == 0) else panic("Wren stops")
  leaves = 600 + up + each(30, lasts + 5)
  tour = Tour { name: "", people: 2, wish: :together, arrives: 600, leaves }
  var was_late = false
  for now in 600 + up + 1..min(leaves, 600 + up + lasts) {
    day = Day.played(plan.weather, plan.length, held.holds[..now])
    words = next_step([tour], day).words(:heron)
    was_late = not gets_both(tour, day)
    expect words.ends_with("Release Heron now!") != was_late
    expect words.contains("too late") == was_late
  }

  expect was_late
}

test "a hold builds height up to a point, after which it can fall" {
  plan = each(Weekday.all).plan()
  geyser = each(Geyser.all)
  var day = Day(plan.weather, plan.length), shown: List<Int> = []
  for _ in 0..plan.length - 12 {
    day.step(geyser)
    if height_if_released(day, geyser) is some(meters) { shown.push(meters) }
  }

  top = shown.max() else 0
  expect top >= shown[0] + 8
  expect shown[shown.find(top) else 0..].any(meters => meters < top)
}

// The tick at which a geyser's next eruption begins, or closing time if there's none.
fn next_start(take day: Day, geyser: Geyser, held: Geyser?) -> Int {
  while not day.is_over() {
    was_erupting = day.basin.chambers.of(geyser).is_erupting()
    day.step(held)
    if day.basin.chambers.of(geyser).is_erupting() and not was_erupting { break }
  }

  day.now()
}

test "a hold can hurry the other geyser, and mostly does, but not always" {
  plan = each(Weekday.all).plan()
  held = each(Geyser.all)
  var day = Day(plan.weather, plan.length), gains: List<Int> = []
  for tick in 0..plan.length - 90 * ticks_per_minute {
    if tick % ticks_per_minute == 0 {
      gains.push(next_start(day, held.neighbor(), none) - next_start(day, held.neighbor(), held))
    }

    day.step(none)
  }

  expect gains.min() == 0 and gains.count(ticks => ticks > 0) > gains.size * 3 / 4
}
