import ./geyser { Pair }
import ./week { Weekday }
import ./wish { good_look }

// Each stretch is a number of ticks, and then Heron's and Wren's heights.
fn visit(wish: Wish, stretches: [(Int, Int, Int)]) -> Text {
  film = stretches.flat_map(((ticks, heron, wren)) => List.filled(ticks, Pair { heron, wren }))
  tour = Tour { name: "Scouts", people: 5, wish, arrives: 400, leaves: 500 }
  describe_visit(Weekday.monday.plan(), tour, film)
}

test "a visit is counted down to, counted through, and then judged" {
  wish = Wish.tall(:wren, 30)
  expect visit(wish, []) == "Due in 1 h 20 min"
  expect visit(wish, [(100, 0, 0)]) == "Due in 1 h"
  expect visit(wish, [(399, 0, 35)]) == "Due in 1 min"
  expect visit(wish, [(400, 0, 35), (10, 40, 22)]) == "Here for 18 min. Best so far: 22 m."
  expect visit(wish, [(400, 0, 35), (100, 0, 0)]) == "Left, and saw nothing"
  expect visit(wish, [(500, 0, 29)]) == "Left without their wish"
  expect visit(wish, [(425, 0, 0), (1, 0, 30)]) == "Granted at 10:25 am"
}

test "a party that wants a pair is told whose turn it is" {
  expect visit(:alternating, [(414, 0, 9)]) == "Here for 18 min. Each alone, for 3 min."
  expect visit(:alternating, [(415, 0, 9)]) == "Here for 17 min. Now Heron, alone."
  expect visit(:alternating, [(415, 0, 9), (1, 9, 9)]) == "Here for 17 min. Each alone, for 3 min."
}

// Reads back words such as "2 h 5 min".
fn minutes_in(words: Str) -> Int? {
  match words.split(' ').list() {
    ["under", "1", "min"] => 0
    [minutes, "min"] => minutes.to_int()
    [hours, "h"] => 60 * try hours.to_int()
    [hours, "h", minutes, "min"] => 60 * (try hours.to_int()) + try minutes.to_int()
    else => none
  }
}

test "a time that has passed is told as its whole minutes, so 3 min was long enough for a pair" {
  for ticks in 1..=Weekday.sunday.plan().length {
    minutes = minutes_in(span(ticks)) else panic("a span can be read")
    expect minutes * ticks_per_minute <= ticks < (minutes + 1) * ticks_per_minute
    expect (minutes >= 3) == (ticks >= good_look)
  }
}
