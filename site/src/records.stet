// The most wishes that have been granted on each day, kept in the browser.
import json { Json }
import storage
import ./rules/week { Weekday }

data Records { best: Map<Text, Size> = Map() }

Records is Json

fn Records.note(edit self, name: Str, granted: Size) {
  claim @best.get(name) == max(granted, (old @best).get(name) else 0)

  // No day loses a star.
  claim every day, stars in old @best { @best.get(day) is some(now) and now >= stars }

  @best[name] = max(granted, @best.get(name) else 0)
}

live saved = storage.slot("records", Records {}, shows_notice: false)

// The shelf has one warning for these and its days.
pub live is_unsaved = @saved.has_failed

// This is none if the day has never been finished.
pub fn best(weekday: Weekday) -> Size? { @saved.value.best.get(weekday.name) }

pub fn first_unplayed() -> Weekday? { Weekday.all.first_where(weekday => best(weekday) is none) }

pub fn note(weekday: Weekday, granted: Size) { @saved.change(it => it.note(weekday.name, granted)) }
