import ./helpers { Hold, play }

fn monday(holds: [Hold], minutes: Int = 1000) -> KeptDay {
  KeptDay.of(:weekday(:monday), Attempt(play(Weekday.monday.plan(), holds, minutes: minutes)))
}

test "a day comes back from its text at the same moment, with its later part" {
  choice = each(Choice.weekday(:friday), Choice.open_season(7))
  var attempt =
    Attempt(play(choice.plan(), [(Geyser.heron, 5, 90), (:wren, 90, 130)], minutes: 150))
  attempt.go_to(503)
  kept = read_day(:unfinished, write_day(KeptDay.of(choice, attempt))) else panic("it reads back")
  reopened = kept.reopen(kept.choice.plan())
  expect reopened.day == attempt.day and reopened.whole() == attempt.whole()
}

fn text(choice: Str, ticks: Int, now: Int) -> Text {
  "\{\"choice\":{choice},\"holds\":[{List.filled(ticks, `"wren"`).join(",")}],\"now\":{now}}"
}

fn places_for(saved: Str) -> List<Place> {
  places = [Place.unfinished, :evening(Weekday.monday), :evening(Weekday.friday), :evening(none)]
  places.filter(place => read_day(place, saved) is not none)
}

const a_monday = `{"weekday":"monday"}`

test "only a possible day is read, and only in its own place" {
  expect places_for(text(a_monday, 1, 0)) == [Place.unfinished]
  expect places_for(text(a_monday, 1800, 1799)) == [Place.unfinished]
  expect places_for(text(a_monday, 1800, 1800)) == [Place.evening(Weekday.monday)]
  expect places_for(text(`{"open_season":5}`, 2400, 2400)) == [Place.evening(none)]
  for damaged in [
    text(a_monday, 1801, 10),
    text(a_monday, 1801, 1801),
    text(a_monday, 0, 0),
    text(a_monday, 5, 6),
    text(a_monday, 5, -1),
    text(a_monday, 5, 5).replace("wren", "both"),
    text(a_monday, 5, 5)[..30],
    text(`{"weekday":"someday"}`, 5, 5),
    text(`{"open_season":-1}`, 5, 5),
    text(`{"open_season":5}`, 2401, 5),
    "",
    "null",
  ] {
    expect places_for(damaged) == []
  }
}

test "a weekday keeps its best evening, and the later in a tie" {
  (idle, perfect) = (monday([]), monday([(Geyser.wren, 0, 72)]))
  also_idle = monday([(Geyser.wren, 0, 115)])
  expect [idle.granted(), perfect.granted(), also_idle.granted()] == [0, 3, 0]
  expect evening_to_keep(none, idle) == idle and evening_to_keep(idle, also_idle) == also_idle
  expect evening_to_keep(idle, perfect) == perfect and evening_to_keep(perfect, idle) == perfect
}

fn dealt(seed: Seed, holds: [Hold]) -> KeptDay {
  KeptDay.of(:open_season(seed), Attempt(play(open_season(seed).plan, holds)))
}

test "open season keeps the best try at a deal, the later in a tie, and any other deal" {
  (better, idle) = (dealt(1, [(Geyser.wren, 0, 100)]), dealt(1, []))
  (also_idle, other) = (dealt(1, [(Geyser.wren, 470, 480)]), dealt(7, []))
  expect [better, idle, also_idle, other].map(day => day.granted()) == [1, 0, 0, 0]
  expect evening_to_keep(better, idle) == better and evening_to_keep(idle, better) == better
  expect evening_to_keep(idle, also_idle) == also_idle and evening_to_keep(better, other) == other
}
