import ./helpers { play, solution }

test "every wish of every day can be granted, even two minutes early or late" {
  weekday = each(Weekday.all)
  slip = each(-2, 0, 2)
  holds = solution(weekday).map(((geyser, from, to)) => (geyser, from + slip, to + slip))
  day = play(weekday.plan(), holds)
  expect weekday.plan().tours.all(tour => tour.is_granted(day.film))
}

test "a spirit who does nothing grants nothing" {
  plan = each(Weekday.all).plan()
  day = play(plan, [])
  expect not plan.tours.any(tour => tour.is_granted(day.film))
}

test "the geysers do the same whoever is booked" {
  plan = Weekday.friday.plan()
  holds = solution(:friday)
  expect play(Plan { ..plan, tours: [] }, holds).film == play(plan, holds).film
}

test "the clock passes noon and midnight" {
  expect monday.clock(0) == "9:00 am" and monday.clock(29) == "9:05 am"
  expect monday.clock(899) == "11:59 am" and monday.clock(900) == "12:00 pm"
  expect monday.clock(1225) == "1:05 pm" and sunday.clock(sunday.length) == "12:00 am"
}

test "the week ends on Sunday" {
  expect Weekday.monday.next() == Weekday.tuesday and Weekday.sunday.next() is none
}
