import ./week { Weekday }

// How many wishes are granted by someone who does as they're told, some ticks late.
fn granted_by_following(weekday: Weekday, lag: Int) -> Int {
  plan = weekday.plan()
  var day = Day(plan.weather, plan.length), told: List<Geyser?> = []
  for tick in 0..plan.length {
    told.push(next_step(plan.tours, day).vent())
    day.step(told[max(0, tick - lag)])
  }

  plan.tours.count(tour => tour.is_granted(day.film))
}

test "following the ranger wins each day that's coached, even a second late" {
  weekday = each(Weekday.all.filter(it => it.plan().is_coached))
  expect granted_by_following(weekday, each(0, 10, 20)) == weekday.plan().tours.size
}

test "a double booking needs more than the ranger's way" {
  expect granted_by_following(:friday, 0) < Weekday.friday.plan().tours.size
}

test "the words suit what's being held" {
  step = Step.hold(:wren, "It helps.", "noon")
  expect step.words(none) == "Hold Wren shut. It helps." and step.words(:heron) == step.words(none)
  expect step.words(:wren) == "Keep holding Wren until noon."
  expect Step.release("Ready.").words(:heron) == "Ready. Release Heron now!"
  expect Step.rest("Done.").words(:heron) == "You can release Heron. Done."
}
