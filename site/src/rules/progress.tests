import ./geyser { Pair }
import ./helpers { Hold, play }
import ./week { Weekday }
import ./wish { good_look }

// Each stretch is a number of ticks, and then Heron's and Wren's heights.
fn visit(wish: Wish, stretches: [(Int, Int, Int)]) -> Text {
  film = stretches.flat_map(((ticks, heron, wren)) => List.filled(ticks, Pair { heron, wren }))
  tour = Tour { name: "Scouts", people: 5, wish, arrives: 400, leaves: 500 }
  describe_visit(Weekday.monday.plan(), tour, film)
}

test "a visit is counted down to, counted through, and then judged" {
  wish = Wish.tall(:wren, 30)
  expect visit(wish, []) == "Due in 1 h 20 min"
  expect visit(wish, [(100, 0, 0)]) == "Due in 1 h"
  expect visit(wish, [(399, 0, 35)]) == "Due in 1 min"
  expect visit(wish, [(400, 0, 35), (10, 40, 22)]) == "Here for 18 min. Best so far: 22 m."
  expect visit(wish, [(400, 0, 35), (100, 0, 0)]) == "Left, and saw nothing"
  expect visit(wish, [(500, 0, 29)])
    == "Left without their wish. Closest: Wren at 10:20 am, 29 m, which is 1 m short."
  expect visit(wish, [(425, 0, 0), (1, 0, 30)]) == "Granted at 10:25 am"
}

test "a party that wants a pair is told whose turn it is" {
  expect visit(:alternating, [(414, 0, 9)]) == "Here for 18 min. Each alone, for 3 min."
  expect visit(:alternating, [(415, 0, 9)]) == "Here for 17 min. Now Heron, alone."
  expect visit(:alternating, [(415, 0, 9), (1, 9, 9)]) == "Here for 17 min. Each alone, for 3 min."
}

test "a near thing is timed from the party's arrival at the earliest, and its length is rounded down" {
  expect visit(:together, [(404, 9, 9), (96, 0, 0)])
    == "Left without their wish. Closest: both at 10:20 am, for under 1 min."
  expect visit(:alternating, [(409, 0, 0), (14, 9, 0), (77, 0, 9)])
    == "Left without their wish. Closest: Heron alone at 10:21 am, for 2 min."
}

// The line of each of Monday's parties. Holds are in minutes after 9:00 am.
fn monday_lines(holds: [Hold]) -> List<Text?> {
  plan = Weekday.monday.plan()
  film = play(plan, holds).film
  plan.tours.map(tour => describe_miss(plan, tour, film))
}

test "a tall plume's line names the earlier of two equal eruptions, or says that there was none" {
  expect monday_lines([(:wren, 86, 87)])[0]
    == "Closest: Wren at 10:25 am, 20 m, which is 6 m short."
  expect monday_lines([(:wren, 80, 115)]) == ["Wren didn't play.", none, none]
}

test "the line of both together names the longest overlap" {
  expect monday_lines([(:heron, 100, 163), (:wren, 165, 220)])[1]
    == "Closest: both at 11:43 am, for 2 min."
  expect monday_lines([(:heron, 100, 163), (:heron, 164, 165), (:heron, 167, 220)])[1]
    == "Closest: both at 11:45 am, for 2 min."
}

test "the line of one and then the other names the turn that was too short, or was missing" {
  expect monday_lines([(:wren, 307, 360)])[2] == "Closest: Wren alone at 2:05 pm, for 2 min."
  expect monday_lines([(:wren, 280, 360)])[2] == "Wren didn't play alone."
}

// Reads back words such as "2 h 5 min".
fn minutes_in(words: Str) -> Int? {
  match words.split(' ').list() {
    ["under", "1", "min"] => 0
    [minutes, "min"] => minutes.to_int()
    [hours, "h"] => 60 * try hours.to_int()
    [hours, "h", minutes, "min"] => 60 * (try hours.to_int()) + try minutes.to_int()
    else => none
  }
}

test "a time that has passed is told as its whole minutes, so 3 min was long enough for a pair" {
  for ticks in 1..=Weekday.sunday.plan().length {
    minutes = minutes_in(span(ticks)) else panic("a span can be read")
    expect minutes * ticks_per_minute <= ticks < (minutes + 1) * ticks_per_minute
    expect (minutes >= 3) == (ticks >= good_look)
  }
}
