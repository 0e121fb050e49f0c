import ./helpers { Run, film_of }
import ./week { Weekday }

fn visit(wish: Wish, runs: [Run]) -> Text {
  tour = Tour { name: "Scouts", people: 5, wish, arrives: 400, leaves: 500 }
  describe_visit(Weekday.monday.plan(), tour, film_of(runs))
}

test "a visit is counted down to, counted through, and then judged" {
  wish = Wish.tall(:wren, 30)
  expect visit(wish, []) == "Due in 1 h 20 min"
  expect visit(wish, [(100, 0, 0)]) == "Due in 1 h"
  expect visit(wish, [(399, 0, 35)]) == "Due in 1 min"
  expect visit(wish, [(400, 0, 35), (10, 40, 22)]) == "Here for 18 min. Best so far: 22 m."
  expect visit(wish, [(400, 0, 35), (100, 0, 0)]) == "Left, and saw nothing"
  expect visit(wish, [(500, 0, 29)])
    == "Left without their wish. Closest: Wren at 10:20 am, 29 m, which is 1 m short."
  expect visit(wish, [(425, 0, 0), (1, 0, 30)]) == "Granted at 10:25 am"
}

test "a party that wants a pair is told whose turn it is" {
  expect visit(:alternating, [(414, 0, 9)]) == "Here for 18 min. Each alone, for 3 min."
  expect visit(:alternating, [(415, 0, 9)]) == "Here for 17 min. Now Heron, alone."
  expect visit(:alternating, [(415, 0, 9), (1, 9, 9)]) == "Here for 17 min. Each alone, for 3 min."
}

test "a near thing is timed from the party's arrival at the earliest, and its length is rounded down" {
  expect visit(:together, [(404, 9, 9), (96, 0, 0)])
    == "Left without their wish. Closest: both at 10:20 am, for under 1 min."
  expect visit(:alternating, [(409, 0, 0), (14, 9, 0), (77, 0, 9)])
    == "Left without their wish. Closest: Heron alone at 10:21 am, for 2 min."
}
