// The days that the browser keeps. Each has a key of its own, so damage to one spares the others.
import storage
import ./rules/kept { KeptDay, Place, evening_to_keep, read_day, write_day }
import ./rules/week { Weekday }

const prefix = "day/"

const places: List<Place> =
  [Place.unfinished, :evening(none)] + Weekday.all.map(weekday => Place.evening(weekday))

var days = Map<Place, KeptDay>()

pub live unfinished = day_in(:unfinished)

pub fn day_in(place: Place) -> KeptDay? { @days.get(place) }

fn key_of(place: Place) -> Text {
  match place {
    :unfinished => "{prefix}unfinished"
    :evening(some(weekday)) => "{prefix}{weekday.name}"
    :evening(none) => "{prefix}open-season"
  }
}

task read_at_opening { read_again() }

live other_tabs = storage.watch(prefix, on.outside_change: read_again())

// A tab that was asleep may have missed what another saved, so this comes before any decision.
pub fn read_again() {
  for place in places {
    text = Storage.get(:local, key_of(place))
    remember(place, if text is some(saved) { read_day(place, saved) } else { none })
  }
}

fn remember(place: Place, day: read KeptDay?) {
  if day is some(kept) { @days[place] = kept } else { _ = @days.swap_remove(place) }
}

fn put(place: Place, day: read KeptDay?) {
  remember(place, day)
  text = if day is some(kept) { some(write_day(kept)) } else { none }
  _ = Storage.set(:local, key_of(place), text)
}

pub fn keep_unfinished(day: KeptDay) { put(:unfinished, day) }

pub fn keep_evening(day: KeptDay) {
  read_again()
  place = Place.evening(day.choice.day_of_week())
  put(place, evening_to_keep(day_in(place), day))
}

// If another tab has played since, its day stays.
pub fn forget_unfinished(day: KeptDay) {
  read_again()
  if @unfinished == day { put(:unfinished, none) }
}
