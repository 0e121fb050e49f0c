// The spirit's one hand. A long press holds a vent until it's lifted, and a tap leaves the hand
// there until the next press.
import ./geyser { Geyser }

// Each finger and key is told apart, so that lifting one doesn't end another's press. A key goes by
// its place on the keyboard, since its name can change while it's down.
pub type Presser = pointer(id: Int) | keyboard(code: Text)

pub type Grip = open | pressing(geyser: Geyser, by: Presser, since_ms: F64) | latched(Geyser)

const longest_tap_ms = 350.0

// The hand as if it had tapped that vent, or else off.
pub fn Grip.resting_on(vent: Geyser?) -> Grip {
  claim result.held() == vent and result is not :pressing(_, _, _)

  if vent is some(geyser) { :latched(geyser) } else { :open }
}

pub fn Grip.held(self) -> Geyser? {
  match self {
    :open => none
    :pressing(geyser, _, _) | :latched(geyser) => geyser
  }
}

fn Grip.is_pressed_by(self, by: Presser) -> Bool {
  self is :pressing(_, presser, _) and presser == by
}

pub fn Grip.press(self, geyser: Geyser, by: Presser, now_ms: F64) -> Grip {
  claim result.held() != geyser.neighbor()
  claim if @held() != geyser { result.held() == geyser and result.is_pressed_by(by) }

  match self {
    :latched(held) if held == geyser => :open

    // Taking over a press doesn't begin a new tap.
    :pressing(held, _, since_ms) if held == geyser => :pressing(geyser, by, since_ms)
    else => :pressing(geyser, by, now_ms)
  }
}

pub fn Grip.lift(self, by: Presser, now_ms: F64) -> Grip {
  claim result.held() is none or result.held() == @held()
  claim if @is_pressed_by(by) { result is not :pressing(_, _, _) } else { identical(result, self) }

  :pressing(geyser, presser, since_ms) = self else return self
  if presser != by { return self }
  if now_ms - since_ms <= longest_tap_ms { :latched(geyser) } else { :open }
}

// For a touch that the browser takes back, which isn't a tap however short it was.
pub fn Grip.cancel(self, by: Presser) -> Grip {
  if @is_pressed_by(by) { :open } else { self }
}

// For a press whose end will never be heard, as when the window loses the focus.
pub fn Grip.interrupt(self) -> Grip {
  claim result is not :pressing(_, _, _)

  if self is :pressing(_, _, _) { :open } else { self }
}

pub fn Grip.toggle(self, geyser: Geyser) -> Grip {
  if @held() == geyser { :open } else { :latched(geyser) }
}

// Once a vent has been pressed for longer than a tap, lifting the latest press opens it, even if
// that press only took over a moment ago.
pub proof fn a_long_hold_never_sticks(
  geyser: Geyser,
  first: Presser,
  second: Presser,
  began_ms: F64,
  joined_ms: F64,
  lifted_ms: F64,
) {
  require lifted_ms - began_ms > longest_tap_ms

  spec pressed = Grip.open.press(geyser, first, began_ms)
  claim pressed.lift(first, lifted_ms).held() is none
  claim pressed.press(geyser, second, joined_ms).lift(second, lifted_ms).held() is none
}
