// The days that the browser keeps. Each has a key of its own, so damage to one spares the others.
import storage
import widgets/toasts
import ./records
import ./rules/kept { KeptDay, Place, evening_to_keep, read_day, write_day }
import ./rules/week { Weekday }

const prefix = "day/"

const places: List<Place> =
  [Place.unfinished, :evening(none)] + Weekday.all.map(weekday => Place.evening(weekday))

var days = Map<Place, KeptDay>()

// What the browser had when this tab last looked. While that's unchanged, a day that it wouldn't
// save stays in `days`.
var texts = Map<Place, Text>()
var unsaved = Set<Place>()

pub live unfinished = day_in(:unfinished)

pub fn day_in(place: Place) -> KeptDay? { @days.get(place) }

fn key_of(place: Place) -> Text {
  match place {
    :unfinished => "{prefix}unfinished"
    :evening(some(weekday)) => "{prefix}{weekday.name}"
    :evening(none) => "{prefix}open-season"
  }
}

fn name_of(place: Place) -> Text {
  match place {
    :unfinished => "Your unfinished day"
    :evening(some(weekday)) => "{weekday.plan().title}'s evening"
    :evening(none) => "Open season's evening"
  }
}

task read_at_opening { read_again() }

// What can't be read isn't dropped here, where nobody may be looking to be told.
live other_tabs =
  storage.watch(prefix, on.outside_change: for place in places { _ = take_in(place) })

// A tab that was asleep may have missed what another saved, so this comes before any decision.
pub fn read_again() {
  for place in places {
    if not take_in(place) { drop(place) }
  }
}

// Returns false if what's saved in that place can't be read.
fn take_in(place: Place) -> Bool {
  text = Storage.get(:local, key_of(place))
  if text == @texts.get(place) { return true }
  day = if text is some(saved) { read_day(place, saved) } else { none }
  is_readable = text is none or day is not none
  store(edit @days, place, day)
  store(edit @texts, place, if is_readable { text } else { none })
  _ = @unsaved.swap_remove(place)
  is_readable
}

fn drop(place: Place) {
  // If the browser won't remove it, it still isn't complained of twice.
  store(edit @texts, place, Storage.get(:local, key_of(place)))
  put(place, none)
  toasts.show("{name_of(place)} couldn't be read, so it was dropped.", kind: :warning, duration: 0s)
}

fn put(place: Place, day: read KeptDay?) {
  store(edit @days, place, day)
  text = if day is some(kept) { some(write_day(kept)) } else { none }
  if Storage.set(:local, key_of(place), text) {
    store(edit @texts, place, text)
    _ = @unsaved.swap_remove(place)
  } else {
    @unsaved.add(place)
  }
}

fn store<T>(edit map: Map<Place, T>, place: Place, take value: T?) {
  if take value is some(it) { map[place] = it } else { _ = map.swap_remove(place) }
}

// The warning goes when it's dismissed, or when the browser saves again.
task warn_while_unsaved {
  run while not @unsaved.is_empty() or records.is_unsaved

  _ = await toasts.show_with_button(
    "This browser won't save. You can play on, but a reload will lose this day.",
    "OK",
    kind: :warning,
    duration: 0s,
  )
}

pub fn keep_unfinished(day: KeptDay) { put(:unfinished, day) }

pub fn keep_evening(day: KeptDay) {
  read_again()
  place = Place.evening(day.choice.day_of_week())
  put(place, evening_to_keep(day_in(place), day))
}

// If another tab has played since, its day stays.
pub fn forget_unfinished(day: KeptDay) {
  read_again()
  if @unfinished == day { put(:unfinished, none) }
}
