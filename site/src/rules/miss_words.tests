import ./helpers { Hold, play }
import ./week { Weekday }

// The line of each of Monday's parties. Holds are in minutes after 9:00 am.
fn monday_lines(holds: [Hold]) -> List<Text?> {
  plan = Weekday.monday.plan()
  film = play(plan, holds).film
  plan.tours.map(tour => describe_miss(plan, tour, film))
}

test "a tall plume's line names the earlier of two equal eruptions, or says that there was none" {
  expect monday_lines([(:wren, 86, 87)])[0]
    == "Closest: Wren at 10:25 am, 20 m, which is 6 m short."
  expect monday_lines([(:wren, 80, 115)]) == ["Wren didn't play.", none, none]
}

test "the line of both together names the longest overlap" {
  expect monday_lines([(:heron, 100, 163), (:wren, 165, 220)])[1]
    == "Closest: both at 11:43 am, for 2 min."
  expect monday_lines([(:heron, 100, 163), (:heron, 164, 165), (:heron, 167, 220)])[1]
    == "Closest: both at 11:45 am, for 2 min."
}

test "the line of one and then the other names the turn that was too short, or was missing" {
  expect monday_lines([(:wren, 307, 360)])[2] == "Closest: Wren alone at 2:05 pm, for 2 min."
  expect monday_lines([(:wren, 280, 360)])[2] == "Wren didn't play alone."
}
