// Days without end. Parties are booked at random, the day is rehearsed, and only the parties that
// the rehearsal pleased are kept. So a perfect day is always possible.
//
// A kept day has only its seed, so what a seed deals must never change, here or in rehearsal.stet.
import random
import ./day { Day, ticks_per_minute }
import ./rehearsal { rehearsed_hold }
import ./tour { Tour }
import ./weather { Weather }
import ./week { Plan, booking }
import ./wish { Frame, Wish }

const minutes_open = 8 * 60
pub const season_length = minutes_open * ticks_per_minute

pub const seeds = 1_000_000_000

pub type Seed = Int where 0 <= it < seeds

// Days are drawn until one has this many parties, or the tries run out.
const enough_parties = 4
const most_tries = 30

const names: List<Text> = [
  "The Bell Ringers",
  "The Haddad family",
  "The Chess Club",
  "The Night Nurses",
  "The Beekeepers",
  "A wedding party",
  "The Choral Society",
  "The Mapmakers",
  "Cedar Hill School",
  "The Plumbers' Union",
  "The Poets' Circle",
  "The Petrov cousins",
]

// A day's plan, and that day played to its end twice: once with the holds that grant every wish in
// it, and once with none, which grants nothing. A player who holds as either did gets the same day.
pub type Rehearsed { pub readonly plan: Plan, coached: Day, idle: Day }
  claim @coached.weather == @plan.weather and @coached.now() == @plan.length
  claim @idle.weather == @plan.weather and @idle.now() == @plan.length
  claim every held in @idle.holds { held is none }
  claim every tour in @plan.tours {
    tour.is_granted(@coached.film) and not tour.is_granted(@idle.film)
  }

pub fn open_season(seed: Int) -> Rehearsed {
  claim result.plan.length == season_length

  var dice = random.new(seed), best = rehearse(draft(edit dice))
  for _ in 1..most_tries {
    if best.plan.tours.size >= enough_parties { break }
    other = rehearse(draft(edit dice))
    if other.plan.tours.size > best.plan.tours.size { best = other }
  }

  best
}

fn draft(edit dice: random.Rng) -> Plan {
  claim result.length == season_length

  weather = Weather {
    seed: dice.below(1_000_000),
    inflow: 10 + dice.below(12),
    fire: 95 + dice.below(30),
  }

  var unbooked = copy names, tours: List<Tour> = [], from = 55 + 5 * dice.below(6)
  dice.shuffle(edit unbooked)
  while from + 50 < minutes_open and unbooked.pop() is some(name) {
    to = from + 30 + 5 * dice.below(4)
    tours.push(booking(name, 3 + dice.below(8), draw_wish(edit dice), from, to))
    from = to + 30 + 5 * dice.below(6)
  }

  Plan {
    title: "Open season",
    theme: "A new day every time",
    outlook: describe(weather),
    opens: (7 + dice.below(10)) * 60,
    length: season_length,
    weather,
    tours,
  }
}

fn draw_wish(edit dice: random.Rng) -> Wish {
  match dice.below(4) {
    0 => :tall(:heron, 36 + dice.below(9))
    1 => :tall(:wren, 26 + dice.below(8))
    2 => :alternating
    else => :together
  }
}

fn describe(weather: Weather) -> Text {
  spring = if weather.inflow < 13 { "low" } else if weather.inflow < 18 { "steady" } else { "high" }
  rock = if weather.fire < 105 { "mild" } else if weather.fire < 115 { "warm" } else { "hot" }
  "The spring is running {spring}, and the rock is {rock}. Every wish today can be granted."
}

fn rehearse(plan: Plan) -> Rehearsed {
  claim result.plan.length == plan.length

  var coached = Day(plan.weather, plan.length), idle = Day(plan.weather, plan.length)
  for tick in 0..plan.length {
    invariant coached.weather == plan.weather and coached.length == plan.length
    invariant idle.weather == plan.weather and idle.length == plan.length
    invariant coached.now() == tick and idle.now() == tick
    invariant every held in idle.holds { held is none }

    coached.step(rehearsed_hold(plan.tours, coached))
    idle.step(none)
  }

  // A wish that would come true anyway is no fun.
  tours =
    plan.tours.filter(tour => tour.is_granted(coached.film) and not tour.is_granted(idle.film))
  Rehearsed { plan: Plan { ..plan, tours }, coached, idle }
}
