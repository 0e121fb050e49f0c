import ./helpers { play }
import ./week { Weekday }

const monday = Weekday.monday.plan()

test "going back takes a wish away, and going forward brings it again" {
  played = play(monday, [(Geyser.wren, 0, 72)], minutes: 80)
  var attempt = Attempt(played)
  attempt.go_to(65 * 5)
  expect attempt.day == play(monday, [(Geyser.wren, 0, 72)], minutes: 65)
  expect not monday.tours[0].is_granted(attempt.day.film) and attempt.whole() == played
  attempt.go_to(300 * 5)
  expect attempt.day == played and monday.tours[0].is_granted(attempt.day.film)
}

test "the hand is where it was just before the moment" {
  var attempt = Attempt(play(monday, [(Geyser.wren, 0, 72)], minutes: 80))
  for (tick, held) in [(-1, none), (1, some(Geyser.wren)), (360, some(Geyser.wren)), (361, none)] {
    attempt.go_to(tick)
    expect attempt.last_held() == held
  }
}

type Move = run(held: Geyser?, ticks: u8) | shift(ticks: i8) | jump(tick: u8) | resume
type Moves = List<Move> where it.size <= 12

test "however the clock is moved, the day is that of its remaining holds" (moves: Moves) {
  length = 400
  var attempt = Attempt(Day(monday.weather, length)), holds: List<Geyser?> = [], now = 0
  for move in moves {
    match move {
      :run(held, ticks) => for _ in 0..ticks {
        attempt.step(held)
        holds.truncate(now)
        if now < length { holds.push(held) }
        now = holds.size
      }
      :shift(ticks) => {
        attempt.go_to(now + ticks)
        now = min(max(now + ticks, 0), holds.size)
      }
      :jump(tick) => {
        attempt.go_to(tick)
        now = min(Int(tick), holds.size)
      }
      :resume => {
        attempt.forget_the_rest()
        holds.truncate(now)
      }
    }

    var straight = Day(monday.weather, length)
    for held in holds[..now] { straight.step(held) }
    expect attempt.day == straight and attempt.whole().holds == holds
  }
}
