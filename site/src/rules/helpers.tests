import ./day { Day, ticks_per_minute }
import ./geyser { Geyser, Pair }
import ./week { Plan, Weekday }
import ./wish { Frame }

// A number of ticks, and then Heron's and Wren's heights.
pub type Run = (Int, Int, Int)

pub fn film_of(runs: [Run]) -> List<Frame> {
  runs.flat_map(((ticks, heron, wren)) => List.filled(ticks, Pair { heron, wren }))
}

// A vent that's held between two times, in minutes after the park opens.
pub type Hold = (Geyser, Int, Int)

pub fn play(plan: Plan, holds: [Hold], minutes: Int = 1000) -> Day {
  var day = Day(plan.weather, plan.length)
  for tick in 0..min(plan.length, minutes * ticks_per_minute) {
    minute = tick / ticks_per_minute
    day.step(holds.first_where(((_, from, to)) => from <= minute < to)?.0)
  }

  day
}

// One way to grant every wish of the day.
pub fn solution(weekday: Weekday) -> List<Hold> {
  match weekday {
    :monday => [(:wren, 0, 75), (:heron, 155, 165)]
    :tuesday => [(:heron, 0, 10), (:heron, 55, 100), (:heron, 115, 205), (:wren, 360, 455)]
    :wednesday => [(:heron, 45, 90), (:wren, 100, 180), (:heron, 180, 275), (:heron, 300, 415)]
    :thursday => [
      (:heron, 45, 50), (:heron, 55, 85), (:heron, 210, 220), (:wren, 220, 270), (:heron, 270, 390),
    ]
    :friday => [(:heron, 15, 100), (:wren, 105, 270), (:heron, 270, 400)]
    :saturday => [
      (:wren, 0, 55), (:heron, 80, 140), (:heron, 145, 220), (:wren, 220, 265), (:heron, 400, 455),
    ]
    :sunday => [(:wren, 25, 45), (:wren, 120, 170), (:heron, 210, 220), (:heron, 395, 455)]
  }
}
