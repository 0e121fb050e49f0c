// What this tab saves of the day that it's playing.
import ./game
import ./records
import ./rules/kept { KeptDay, Place }
import ./shelf

// The day as this tab last saved or opened it. That's the only one that it may clear.
var last_kept: KeptDay? = none

// The day that's kept in a place, which this tab is about to open.
pub fn take_up(place: Place) -> KeptDay? {
  shelf.read_again()
  kept = try shelf.day_in(place)
  @last_kept = kept
  kept
}

pub fn keep_day() {
  kept = KeptDay.of(game.choice, game.attempt)
  if kept.place() != :unfinished { return forget_day() }
  shelf.keep_unfinished(kept)
  @last_kept = kept
}

pub fn forget_day() {
  if @last_kept.take() is some(kept) { shelf.forget_unfinished(kept) }
}

pub fn keep_evening() {
  forget_day()
  if game.choice is :weekday(weekday) { records.note(weekday, game.granted) }
  shelf.keep_evening(KeptDay.of(game.choice, game.attempt))
}
