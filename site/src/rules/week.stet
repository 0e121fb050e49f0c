// The seven days of the season: their weather, and the tours that are booked.
import json { Json }
import ./day { ticks_per_minute }
import ./tour { Tour }
import ./weather { Weather }
import ./wish { Frame, Wish }

pub type Weekday = monday | tuesday | wednesday | thursday | friday | saturday | sunday

pub Weekday is Json

// The park opens at the minute `opens` after midnight, and stays open for `length` ticks.
pub data Plan {
  title: Text,
  theme: Text,
  outlook: Text,
  opens: Int,
  length: Size,
  weather: Weather,
  tours: List<Tour>,
  is_coached: Bool = false,
} where tours.all(tour => tour.leaves <= length)

// The time of day at a tick, such as "2:05 pm".
pub fn Plan.clock(self, tick: Int) -> Text {
  minute = @opens + tick / ticks_per_minute
  hour = minute / 60 % 24
  "{(hour + 11) % 12 + 1}:{(minute % 60).zero_pad(2)} {if hour < 12 { "am" } else { "pm" }}"
}

pub fn Plan.granted(self, film: [Frame]) -> Size { @tours.count(tour => tour.is_granted(film)) }

pub fn Weekday.next(self) -> Weekday? { Weekday.all.get(Int(self) + 1) }

pub fn Weekday.plan(self) -> Plan {
  match self {
    :monday => monday
    :tuesday => tuesday
    :wednesday => wednesday
    :thursday => thursday
    :friday => friday
    :saturday => saturday
    :sunday => sunday
  }
}

// `from` and `to` are minutes after the park opens.
pub fn booking(name: Str, people: Int, wish: Wish, from: Size, to: Size) -> Tour {
  Tour { name, people, wish, arrives: from * ticks_per_minute, leaves: to * ticks_per_minute }
}

const ticks_per_hour = 60 * ticks_per_minute

const monday = Plan {
  title: "Monday",
  theme: "Opening day",
  outlook: "Clear and still. Three small parties are booked, with time to spare between them.",
  opens: 9 * 60,
  length: 6 * ticks_per_hour,
  weather: Weather { seed: 6 },
  is_coached: true,
  tours: [
    booking("The Okafor family", 4, :tall(:wren, 26), 60, 110),
    booking("Pine Creek School", 9, :together, 160, 220),
    booking("The Sketching Club", 5, :alternating, 280, 345),
  ],
}

const tuesday = Plan {
  title: "Tuesday",
  theme: "The coaches come",
  outlook: "Word has got around. Heron is slow to warm, so begin on it well before it's wanted.",
  opens: 8 * 60,
  length: 8 * ticks_per_hour,
  weather: Weather { seed: 53 },
  is_coached: true,
  tours: [
    booking("Silver Line Coaches", 10, :tall(:heron, 40), 90, 140),
    booking("The Lindqvist twins", 2, :together, 195, 250),
    booking("The Ramblers", 7, :alternating, 295, 355),
    booking("The Valley Gazette", 3, :tall(:wren, 30), 415, 465),
  ],
}

const wednesday = Plan {
  title: "Wednesday",
  theme: "Snowmelt",
  outlook: "The spring is running high and cold, so the chambers fill fast and heat slowly.",
  opens: 8 * 60,
  length: 8 * ticks_per_hour,
  weather: Weather { seed: 9, inflow: 22, fire: 92 },
  tours: [
    booking("The Ski Patrol", 6, :together, 80, 125),
    booking("Dr. Amari's class", 8, :tall(:wren, 30), 170, 210),
    booking("The Birders", 5, :alternating, 260, 310),
    booking("Two honeymooners", 2, :tall(:heron, 42), 400, 440),
  ],
}

const thursday = Plan {
  title: "Thursday",
  theme: "A dry spell",
  outlook: "The spring is down to a trickle. Every eruption spends water that's slow to come back.",
  opens: 10 * 60,
  length: 8 * ticks_per_hour,
  weather: Weather { seed: 7, inflow: 9, fire: 105 },
  tours: [
    booking("The Water Board", 4, :tall(:heron, 36), 75, 115),
    booking("Scout Troop 12", 10, :alternating, 160, 210),
    booking("The Cycling Club", 6, :tall(:wren, 30), 265, 300),
    booking("The Nakamuras", 5, :together, 390, 430),
  ],
}

const friday = Plan {
  title: "Friday",
  theme: "Double booked",
  outlook: "The office has muddled the diary. When two parties overlap, one show has to please both.",
  opens: 11 * 60,
  length: 8 * ticks_per_hour,
  weather: Weather { seed: 4 },
  tours: [
    booking("The Camera Club", 5, :tall(:heron, 38), 90, 130),
    booking("The Garcia reunion", 9, :together, 100, 140),
    booking("The Brass Band", 8, :alternating, 230, 280),
    booking("A retired driller", 1, :tall(:wren, 32), 245, 285),
    booking("The Geology Society", 6, :tall(:heron, 42), 400, 435),
  ],
}

const saturday = Plan {
  title: "Saturday",
  theme: "The mountain stirs",
  outlook: "Tremors in the night. The rock is hot, the geysers are jumpy, and nobody stays long.",
  opens: 7 * 60,
  length: 8 * ticks_per_hour,
  weather: Weather { seed: 62, inflow: 17, fire: 125 },
  tours: [
    booking("The Dawn Joggers", 4, :tall(:wren, 32), 50, 75),
    booking("The Seismic Survey", 3, :together, 115, 145),
    booking("Silver Line Coaches", 10, :tall(:heron, 42), 205, 230),
    booking("The Rowing Eight", 9, :alternating, 265, 305),
    booking("The Quilters", 7, :together, 350, 380),
    booking("A television crew", 4, :tall(:heron, 44), 445, 470),
  ],
}

const sunday = Plan {
  title: "Sunday",
  theme: "Lantern night",
  outlook: "The park stays open until midnight, and old friends are coming back for the finale.",
  opens: 16 * 60,
  length: 8 * ticks_per_hour,
  weather: Weather { seed: 22, fire: 110 },
  tours: [
    booking("The Okafor family", 4, :alternating, 65, 110),
    booking("The Sunset Painters", 5, :tall(:wren, 34), 155, 185),
    booking("The Lantern Walk", 10, :together, 230, 260),
    booking("The Stargazers", 6, :alternating, 310, 350),
    booking("The Governor", 3, :tall(:heron, 46), 435, 470),
    booking("The park staff", 8, :together, 440, 475),
  ],
}
