import ./helpers { Hold, play, solution }
import ./week { Weekday }

fn monday_log(holds: [Hold]) -> List<Text> {
  plan = Weekday.monday.plan()
  write_log(plan, play(plan, holds)).map(entry => "{plan.clock(entry.tick)}: {entry.words}")
}

// Left alone, Monday has eleven eruptions. Two fall in the first visit, one in the second, and
// two in the third. Heron always reaches 31 m, and Wren 20 m.
test "a day when the spirit slept" {
  ledger = play(Weekday.monday.plan(), []).basin.ledger
  barrels = (ledger.erupted.heron + ledger.erupted.wren).with_commas()
  expect monday_log([]) == [
    "9:00 am: Opened the gate, with 3 parties in the book.",
    "10:00 am: The Okafor family came for Wren at 26 m. Saw only Heron at 31 m and Wren at 20 m. Closest: Wren at 10:25 am, 20 m, which is 6 m short.",
    "10:06 am: Tallest of the day: Heron, 31 m.",
    "11:40 am: Pine Creek School came for both together. Saw only Wren at 20 m. They weren't up together.",
    "1:40 pm: The Sketching Club came for one and then the other. Saw only Heron at 31 m and Wren at 20 m. They overlapped at 2:17 pm, between their turns.",
    "3:00 pm: Locked up. 11 eruptions threw {barrels} barrels, and 6 played to an empty boardwalk.",
  ]
}

test "a granted wish and the longest hold are noted" {
  lines = monday_log([(:wren, 5, 75), (:heron, 100, 130)])
  expect lines.has("10:00 am: The Okafor family came for Wren at 26 m. Got it at 10:15 am.")
  expect lines.filter(line => line.contains("handprint"))
    == ["9:05 am: Not a wisp from Wren for 1 h 10 min. Found a handprint on the cone."]
}

test "an eruption that ends as a party arrives, or begins as it leaves, isn't witnessed" {
  tours = [Tour { name: "Scouts", people: 5, wish: :together, arrives: 100, leaves: 200 }]
  counts = [(50, 100), (50, 101), (199, 250), (200, 250)].map(((starts, ends)) => {
    witnesses(tours, Eruption { geyser: :wren, starts, ends, peak: starts, meters: 9 }).size
  })

  expect counts == [0, 1, 1, 0]
}
