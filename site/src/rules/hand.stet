// The spirit's hand, which can be put back as it was at a mark. A drag on the chart needs that.
import ./geyser { Geyser }
import ./grip { Grip, Presser }

// The ways that a press can end.
pub type Ending = lifted(by: Presser, now_ms: F64) | canceled(by: Presser) | interrupted

// Other files can only read `grip`, so every ending has to come through `end`.
pub type Hand { pub readonly grip: Grip = :open, marked: Grip = :open }

pub fn Hand.new() -> Hand { Hand {} }

pub fn Hand.press(edit self, geyser: Geyser, by: Presser, now_ms: F64) {
  @grip = @grip.press(geyser, by, now_ms)
}

pub fn Hand.toggle(edit self, geyser: Geyser) { @grip = @grip.toggle(geyser) }

pub fn Hand.rest_on(edit self, vent: Geyser?) { @grip = Grip.resting_on(vent) }

pub fn Hand.end(edit self, ending: Ending) {
  (@grip, @marked) = (after(@grip, ending), after(@marked, ending))
}

pub fn Hand.mark(edit self) { @marked = @grip }

// Undoes every move since the mark. A press that has ended since then stays ended.
pub fn Hand.put_back(edit self) { @grip = @marked }

fn after(grip: Grip, ending: Ending) -> Grip {
  match ending {
    :lifted(by, now_ms) => grip.lift(by, now_ms)
    :canceled(by) => grip.cancel(by)
    :interrupted => grip.interrupt()
  }
}
