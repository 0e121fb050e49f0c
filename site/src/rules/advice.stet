// The ranger's coaching. It thinks about one party at a time, which is enough for the first two
// days. Nothing that's kept depends on it, since open season has its own rehearsal.stet.
import ./day { Day, ticks_per_minute }
import ./forecast { height_if_released }
import ./geyser { Geyser }
import ./joining { chance_to_join, joining_now_grants_the_wish }
import ./tour { Tour }
import ./wish { has_played_alone }

// `wait` is a hold whose reason is given even once the hand is there.
pub type Step =
  | rest(why: Text)
  | hold(geyser: Geyser, why: Text, until: Text)
  | wait(geyser: Geyser, why: Text)
  | release(why: Text)

// How long before a party is due to begin getting ready for it.
const lead_for_height = 60 * ticks_per_minute
const lead_for_pair = 50 * ticks_per_minute

pub fn next_step(tours: [Tour], day: Day) -> Step {
  tour = next_party(tours, day) else return :rest("That's everyone for today.")
  for_party(tour, day)
}

// `later` is the same day, played on with both vents open until the party has left. If the ranger
// called for a release for both together, they got their wish.
pub proof fn a_call_for_both_is_kept(tours: [Tour], day: Day, tour: Tour, later: Day) {
  require next_party(tours, day) == tour and tour.wish == :together
  require later.weather == day.weather and later.length == day.length
  require later.now() >= tour.leaves and later.holds[..day.now()] == day.holds
  require every tick in day.now()..later.now() { later.holds[tick] is none }

  claim if next_step(tours, day) returns :release(_) { tour.is_granted(later.film) }

  joining_now_grants_the_wish(tour, day, later)
}

fn next_party(tours: [Tour], day: Day) -> Tour? {
  tours.first_where(tour => day.now() < tour.leaves and not tour.is_granted(day.film))
}

fn for_party(tour: Tour, day: Day) -> Step {
  lead = if tour.wish is :tall(_, _) { lead_for_height } else { lead_for_pair }
  if tour.arrives - day.now() > lead {
    return :rest("Nothing to do yet. Let the chambers fill and warm.")
  }

  match tour.wish {
    :tall(geyser, meters) => for_height(tour, day, geyser, meters)
    :together => for_together(tour, day)
    :alternating => for_alternating(tour, day)
  }
}

fn for_height(tour: Tour, day: Day, geyser: Geyser, meters: Int) -> Step {
  if day.basin.chambers.of(geyser).is_erupting() { return :rest("Let {geyser.title} play.") }
  if tour.is_present(day.now()) and (height_if_released(day, geyser) else 0) >= meters {
    return :release("They're here, and it's ready.")
  }

  :hold(
    geyser,
    "That builds height up to a point, after which it can fall, so watch the height that's shown.",
    "they're here and it's ready for {meters} m",
  )
}

fn for_together(tour: Tour, day: Day) -> Step {
  if day.basin.chambers.heron.is_erupting() { return :rest("Let Heron play.") }
  match chance_to_join(tour, day) {
    some(:now) => :release("Wren is up, and they want both.")
    some(:not_yet) => :wait(:heron, "Wren is up, but this isn't the moment.")
    some(:too_late) =>
      :wait(:heron, "Wren is up, but it's too late for three minutes of both from this eruption.")
    none => :hold(
      :heron,
      "It will wait, and once it boils, its hot water can hurry Wren.",
      "Wren erupts in front of them",
    )
  }
}

fn for_alternating(tour: Tour, day: Day) -> Step {
  (heron, wren) = (day.basin.chambers.heron, day.basin.chambers.wren)
  if heron.is_erupting() { return :rest("Let Heron play.") }
  if has_played_alone(:wren, tour.seen(day.film)) and not wren.is_erupting() {
    return :release("Wren has had its turn.")
  }

  :hold(:heron, "The next party wants them to take turns.", "they've seen Wren play and stop")
}

pub fn Step.vent(self) -> Geyser? {
  if self is :hold(geyser, _, _) | :wait(geyser, _) { geyser } else { none }
}

pub fn Step.words(self, held: Geyser?) -> Text {
  match (self, held) {
    (:hold(geyser, _, until), some(shut)) if shut == geyser =>
      "Keep holding {geyser.title} until {until}."
    (:wait(geyser, why), some(shut)) if shut == geyser => "{why} Keep holding {geyser.title}."
    (:hold(geyser, why, _) | :wait(geyser, why), _) => "Hold {geyser.title} shut. {why}"
    (:release(why), some(shut)) => "{why} Release {shut.title} now!"
    (:rest(why), some(shut)) => "You can release {shut.title}. {why}"
    (:release(why) | :rest(why), none) => why
  }
}
