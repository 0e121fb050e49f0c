// The days that the browser keeps. Each has a key of its own, so damage to one spares the others.
import storage
import widgets/toasts
import ./records
import ./rules/kept { KeptDay, Place, evening_to_keep, read_day, write_day }
import ./rules/week { Weekday }

const prefix = "day/"

const places: List<Place> =
  [Place.unfinished, :evening(none)] + Weekday.all.map(weekday => Place.evening(weekday))

// What this tab knows of a place. A day that the browser wouldn't save stays here for as long as
// the browser still has `in_place_of`.
type Contents =
  | empty
  | saved(day: KeptDay, text: Text)
  | unsaved(day: KeptDay?, in_place_of: Text?)
  | damaged

var contents = Map.of(places, place => (place, Contents.empty))

pub live unfinished = day_in(:unfinished)
live has_unsaved = @contents.any((_, known) => known is :unsaved(_, _))

pub fn day_in(place: Place) -> KeptDay? {
  match @contents[place] {
    :saved(day, _) => day
    :unsaved(day, _) => day
    :empty | :damaged => none
  }
}

// What the browser had when this tab last looked. Damaged text doesn't count until it's dropped.
fn last_seen(place: Place) -> Text? {
  match @contents[place] {
    :saved(_, text) => text
    :unsaved(_, text) => text
    :empty | :damaged => none
  }
}

fn key_of(place: Place) -> Text {
  match place {
    :unfinished => "{prefix}unfinished"
    :evening(some(weekday)) => "{prefix}{weekday.name}"
    :evening(none) => "{prefix}open-season"
  }
}

fn name_of(place: Place) -> Text {
  match place {
    :unfinished => "Your unfinished day"
    :evening(some(weekday)) => "{weekday.plan().title}'s evening"
    :evening(none) => "Open season's evening"
  }
}

task read_at_opening { read_again() }

// What can't be read isn't dropped here, where nobody may be looking to be told.
live other_tabs = storage.watch(prefix, on.outside_change: for place in places { take_in(place) })

// A tab that was asleep may have missed what another saved, so this comes before any decision.
pub fn read_again() {
  for place in places {
    take_in(place)
    if @contents[place] is :damaged { drop(place) }
  }
}

fn take_in(place: Place) {
  text = Storage.get(:local, key_of(place))
  if @contents[place] is :damaged or text != last_seen(place) {
    @contents[place] = contents_of(place, text)
  }
}

fn contents_of(place: Place, found: Text?) -> Contents {
  text = found else return :empty
  if read_day(place, text) is some(day) { :saved(day, text) } else { :damaged }
}

fn drop(place: Place) {
  // If the browser won't remove it, it still isn't complained of twice.
  clear(place, Storage.get(:local, key_of(place)))
  toasts.show("{name_of(place)} couldn't be read, so it was dropped.", kind: :warning, duration: 0s)
}

fn clear(place: Place, in_place_of: Text?) {
  is_removed = Storage.set(:local, key_of(place), none)
  @contents[place] = if is_removed { :empty } else { :unsaved(none, in_place_of) }
}

fn put(place: Place, day: KeptDay) {
  text = write_day(day)
  is_saved = Storage.set(:local, key_of(place), text)
  @contents[place] = if is_saved { :saved(day, text) } else { :unsaved(day, last_seen(place)) }
}

// The warning goes when it's dismissed, or when the browser saves again.
task warn_while_unsaved {
  run while @has_unsaved or records.is_unsaved

  _ = await toasts.show_with_button(
    "This browser won't save. You can play on, but a reload will lose this day.",
    "OK",
    kind: :warning,
    duration: 0s,
  )
}

pub fn keep_unfinished(day: KeptDay) { put(:unfinished, day) }

pub fn keep_evening(day: KeptDay) {
  read_again()
  place = Place.evening(day.choice.day_of_week())
  put(place, evening_to_keep(day_in(place), day))
}

// If another tab has played since, its day stays.
pub fn forget_unfinished(day: KeptDay) {
  read_again()
  if @unfinished == day { clear(:unfinished, last_seen(:unfinished)) }
}
