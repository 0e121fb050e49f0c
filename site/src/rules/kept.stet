// What's kept of a day, and which days are kept. A day comes from its weather and its holds, so
// the rest is played again when it's opened, and nothing that's saved can disagree with the basin.
import json { Json }
import ./attempt { Attempt }
import ./day { Day }
import ./geyser { Geyser }
import ./season { Seed, open_season, season_length }
import ./week { Plan, Weekday }

pub type Choice = weekday(Weekday) | open_season(Seed)

pub Choice is Json

pub fn Choice.plan(self) -> Plan {
  match self {
    :weekday(weekday) => weekday.plan()
    :open_season(seed) => open_season(seed).plan
  }
}

// This is none in open season.
pub fn Choice.day_of_week(self) -> Weekday? {
  if self is :weekday(weekday) { weekday } else { none }
}

// This doesn't have to deal the day, which is slow.
fn Choice.length(self) -> Size {
  claim result == @plan().length

  if self is :weekday(weekday) { weekday.plan().length } else { season_length }
}

// `holds` has one entry for each tick up to the furthest moment played, and `now` is the clock.
pub data KeptDay { choice: Choice, holds: List<Geyser?>, now: Size } where now <= holds.size

pub KeptDay is Json { is_saved = true }

pub fn KeptDay.of(choice: Choice, attempt: Attempt) -> KeptDay {
  KeptDay { choice, holds: attempt.whole().holds, now: attempt.day.now() }
}

// `plan` is that of the day's choice.
pub fn KeptDay.reopen(self, plan: Plan) -> Attempt {
  claim result.day.weather == plan.weather and result.day.length == plan.length
  claim result.whole().holds == @holds and result.day.holds == @holds[..@now]

  var attempt = Attempt(Day.played(plan.weather, plan.length, @holds))
  attempt.go_to(@now)
  attempt
}

// A day that's kept and reopened is the same day, at the same moment, with the same later part.
pub proof fn comes_back_the_same(choice: Choice, plan: Plan, attempt: Attempt) {
  require attempt.day.weather == plan.weather and attempt.day.length == plan.length

  claim if KeptDay.of(choice, attempt).reopen(plan) returns reopened {
    reopened.day == attempt.day and reopened.whole() == attempt.whole()
  }
}

pub fn KeptDay.granted(self) -> Size {
  plan = @choice.plan()
  plan.granted(Day.played(plan.weather, plan.length, @holds).film)
}

// Each place has at most one day. The evening with no weekday is open season's.
pub type Place = unfinished | evening(Weekday?)

// This is none for a day that hasn't been played at all, or that runs past closing.
pub fn KeptDay.place(self) -> Place? {
  claim (result is not none) == (0 < @holds.size <= @choice.plan().length)

  length = @choice.length()
  if @holds.is_empty() or @holds.size > length { return none }
  if @now < length { Place.unfinished } else { Place.evening(@choice.day_of_week()) }
}

// This is none unless the text is a possible day that belongs in that place.
pub fn read_day(place: Place, text: Str) -> KeptDay? {
  claim if result is some(day) {
    0 < day.holds.size <= day.choice.plan().length and match place {
      :unfinished => day.now < day.choice.plan().length
      :evening(weekday) =>
        day.now == day.choice.plan().length and day.choice.day_of_week() == weekday
    }
  }

  day = try json.try_decode<KeptDay>(text)
  if day.place() == place { day } else { none }
}

pub fn write_day(day: KeptDay) -> Text {
  claim if day.place() is some(place) { read_day(place, result) == day }

  json.encode(day)
}

pub fn evening_to_keep(kept: KeptDay?, latest: KeptDay) -> KeptDay {
  // The latest is kept, unless an earlier try at the same day granted more.
  claim result
    == if kept is some(earlier)
        and earlier.choice == latest.choice
        and earlier.granted() > latest.granted() {
          earlier
        } else {
          latest
        }

  // The day that was just finished has an evening, and no try at it has done better.
  claim result.choice == latest.choice and result.granted() >= latest.granted()
  claim if kept is some(earlier) and earlier.choice == latest.choice {
    result.granted() >= earlier.granted()
  }

  earlier = kept else return latest
  if latest.choice != earlier.choice or latest.granted() >= earlier.granted() {
    latest
  } else {
    earlier
  }
}
