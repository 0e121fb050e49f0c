// The spirit's one hand. A long press holds a vent until it's lifted, and a tap leaves the hand
// there until the next press.
import ./geyser { Geyser }

// Each finger and key is told apart, so that lifting one doesn't end another's press.
pub type Presser = pointer(id: Int) | keyboard(Geyser)

pub type Grip = open | pressing(geyser: Geyser, by: Presser, since_ms: F64) | latched(Geyser)

const longest_tap_ms = 350.0

pub fn Grip.held(self) -> Geyser? {
  match self {
    :open => none
    :pressing(geyser, _, _) | :latched(geyser) => geyser
  }
}

pub fn Grip.press(self, geyser: Geyser, by: Presser, now_ms: F64) -> Grip {
  claim result.held() != geyser.neighbor()

  if self is :latched(held) and held == geyser { :open } else { :pressing(geyser, by, now_ms) }
}

pub fn Grip.lift(self, by: Presser, now_ms: F64) -> Grip {
  claim result.held() is none or result.held() == @held()

  :pressing(geyser, presser, since_ms) = self else return self
  if presser != by { return self }
  if now_ms - since_ms <= longest_tap_ms { :latched(geyser) } else { :open }
}

// For a press whose end will never be heard, as when the window loses the focus.
pub fn Grip.interrupt(self) -> Grip {
  claim result is not :pressing(_, _, _)

  if self is :pressing(_, _, _) { :open } else { self }
}

pub fn Grip.toggle(self, geyser: Geyser) -> Grip {
  if @held() == geyser { :open } else { :latched(geyser) }
}
