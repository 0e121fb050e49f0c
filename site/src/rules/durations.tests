import ./week { Weekday }
import ./wish { good_look }

// Reads back words such as "2 h 5 min".
fn minutes_in(words: Str) -> Int? {
  match words.split(' ').list() {
    ["under", "1", "min"] => 0
    [minutes, "min"] => minutes.to_int()
    [hours, "h"] => 60 * try hours.to_int()
    [hours, "h", minutes, "min"] => 60 * (try hours.to_int()) + try minutes.to_int()
    else => none
  }
}

test "a time that has passed is told as its whole minutes, so 3 min was long enough for a pair" {
  for ticks in 1..=Weekday.sunday.plan().length {
    minutes = minutes_in(span(ticks)) else panic("a span can be read")
    expect minutes * ticks_per_minute <= ticks < (minutes + 1) * ticks_per_minute
    expect (minutes >= 3) == (ticks >= good_look)
  }
}
