// Lengths of time, in words.
import ./day { ticks_per_minute }

// A part of a minute counts as a whole one, so that a countdown never shows zero.
pub fn countdown(ticks: Int) -> Text { span(ticks.ceil_div(ticks_per_minute) * ticks_per_minute) }

// How long something lasted, in the whole minutes that really passed.
pub fn span(ticks: Int) -> Text {
  minutes = ticks / ticks_per_minute
  if minutes == 0 { return "under 1 min" }
  if minutes < 60 { return "{minutes} min" }
  if minutes % 60 == 0 { "{minutes / 60} h" } else { "{minutes / 60} h {minutes % 60} min" }
}
