// A tour group, and what it makes of the part of the day that it was there for.
import ./wish { Frame, Wish, completes, sight_of }

// The group is present from the tick `arrives` until just before the tick `leaves`.
pub data Tour { name: Text, people: Int, wish: Wish, arrives: Size, leaves: Size }
  where arrives < leaves

// A group that missed its wish may still have seen an eruption.
pub type Verdict = granted(tick: Int) | glimpsed | saw_nothing

pub fn Tour.is_present(self, tick: Int) -> Bool { @arrives <= tick < @leaves }

// The frames that the group has watched so far.
pub fn Tour.seen(self, film: [Frame]) -> [Frame] {
  claim result.size == max(0, min(@leaves, film.size) - @arrives)
  claim every i in 0..result.size { result[i] == film[@arrives + i] }

  film[min(@arrives, film.size)..min(@leaves, film.size)]
}

pub fn Tour.verdict(self, film: [Frame]) -> Verdict {
  spec seen = @seen(film)
  claim (result is :granted(_)) == any at in 0..seen.size { completes(@wish, seen, at) }
  claim if result is :granted(tick) {
    @is_present(tick) and completes(@wish, seen, tick - @arrives)
  }

  // The time that's given is the first at which the wish had come true.
  claim if result is :granted(tick) {
    every at in 0..tick - @arrives { not completes(@wish, seen, at) }
  }

  claim if result is not :granted(_) {
    (result == :glimpsed)
      == any tick in 0..film.size { @is_present(tick) and sight_of(film[tick]) != :nothing }
  }

  watched = @seen(film)
  if @wish.granted_at(watched) is some(at) { return :granted(@arrives + at) }
  if watched.any(has_plume) { :glimpsed } else { :saw_nothing }
}

fn has_plume(frame: Frame) -> Bool { frame.heron > 0 or frame.wren > 0 }

pub fn Tour.is_granted(self, film: [Frame]) -> Bool { @verdict(film) is :granted(_) }

// Change whatever you like before a group arrives or after it leaves, and its verdict is the same.
pub proof fn credits_only_the_visit(tour: Tour, film: [Frame], other: [Frame]) {
  require film.size == other.size
  require every tick in 0..film.size {
    if tour.is_present(tick) { film[tick] == other[tick] }
  }

  claim tour.verdict(film) == tour.verdict(other)
}

// Nothing that happens later takes a wish back, or changes the time at which it was granted.
pub proof fn a_wish_stays_granted(tour: Tour, film: [Frame], earlier: Size) {
  require earlier <= film.size

  claim if tour.is_granted(film[..earlier]) { tour.verdict(film) == tour.verdict(film[..earlier]) }

  prove every at in 0..tour.seen(film[..earlier]).size {
    completes(tour.wish, tour.seen(film[..earlier]), at)
      == completes(tour.wish, tour.seen(film), at)
  }
}
