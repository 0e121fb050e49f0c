// Where each party stands at a moment of the day.
import ./tour { Tour }
import ./wish { Frame }

pub type Standing = expected | watching | granted | missed

// A tour is watching from the moment that the clock shows its arrival.
pub fn standing_of(tour: Tour, film: [Frame]) -> Standing {
  claim (result == :granted) == tour.is_granted(film)
  claim if result == :missed { film.size >= tour.leaves }

  if tour.is_granted(film) { return :granted }
  if film.size < tour.arrives {
    :expected
  } else if film.size < tour.leaves {
    :watching
  } else {
    :missed
  }
}

// The parties that are present, or else the next one due.
pub fn at_hand(tours: [Tour], now: Int) -> List<Tour> {
  spec is_anyone_here = any tour in tours { tour.is_present(now) }
  claim if is_anyone_here {
    every tour: Tour {
      result.has(tour) == (tours.has(tour) and tour.is_present(now))
    }
  }

  claim result.is_empty() == every tour in tours { tour.leaves <= now }
  claim if not is_anyone_here {
    result.size <= 1 and every next in result {
      tours.has(next)
        and now < next.arrives
        and every tour in tours { tour.arrives <= now or next.arrives <= tour.arrives }
    }
  }

  present = tours.filter(tour => tour.is_present(now))
  if not present.is_empty() { return present }
  next = tours.filter(tour => now < tour.arrives).min_by(tour => tour.arrives) else return []
  [next]
}
