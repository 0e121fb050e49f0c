import ./eruption { eruptions }
import ./helpers { play }
import ./week { Weekday }

test "the height that's promised for a held geyser is the height that it reaches" {
  plan = each(Weekday.all).plan()
  geyser = each(Geyser.all)
  minutes = each(30, 90, 150)
  holds = [(geyser, 0, minutes)]
  promised = height_if_released(play(plan, holds, minutes: minutes), geyser)
  after = play(plan, holds, minutes: minutes + 30).film[minutes * ticks_per_minute..].list()
  blast = eruptions(after).first_where(it => it.geyser == geyser and it.starts == 0)
  expect promised == blast?.meters
}

test "the first eruption of a day is forecast to within a quarter of an hour" {
  plan = each(Weekday.all).plan()
  guess = eruptions(forecast(play(plan, [], minutes: 0), none))[0]
  truth = eruptions(play(plan, []).film)[0]
  expect guess.geyser == truth.geyser and (guess.starts - truth.starts).abs() <= 75
}

test "a geyser that's held isn't forecast to erupt" {
  frames = forecast(play(Weekday.monday.plan(), [], minutes: 0), :wren)
  expect frames.size == 450
  expect frames.all(frame => frame.wren == 0) and frames.any(frame => frame.heron > 0)
}
