// Where the spirit's hand is, and the keys and pointers that move it.
import browser
import ./rules/geyser { Geyser }
import ./rules/hand { Hand }

var state = Hand()

pub live held = @state.grip.held()

pub fn toggle(geyser: Geyser) { @state.toggle(geyser) }

pub fn rest_on(vent: Geyser?) { @state.rest_on(vent) }

pub fn interrupt() { @state.end(:interrupted) }

pub fn mark() { @state.mark() }

pub fn put_back() { @state.put_back() }

pub fn press_pointer(geyser: Geyser, event: PointerEvent) {
  if event.button != 0 { return }
  capture(event)
  @state.press(geyser, :pointer(event.id), event.time_stamp)
}

// What's pressed keeps the pointer, so that the page hears it lift even outside the window. A press
// that a script made up has no pointer to keep.
fn capture(event: PointerEvent) {
  press = browser.event_of(event.handle) else return
  pressed = press.current_target?.as<Element>() else return
  if press.is_trusted { pressed.set_pointer_capture(event.id) }
}

pub fn lift_pointer(event: PointerEvent) {
  @state.end(:lifted(:pointer(event.id), event.time_stamp))
}

pub fn cancel_pointer(event: PointerEvent) { @state.end(:canceled(:pointer(event.id))) }

pub fn press_key(event: KeyEvent) {
  geyser = vent_of_key(event.key.lower_ascii()) else return
  if event.ctrl or event.alt or event.meta { return }
  event.prevent_default()
  if not event.repeat {
    @state.press(geyser, :keyboard(event.code), event.time_stamp)
  }
}

pub fn lift_key(event: KeyEvent) { @state.end(:lifted(:keyboard(event.code), event.time_stamp)) }

table vent_of_key(name: Str) -> Geyser? {
  "a" or "arrowleft"  => Geyser.heron
  "d" or "arrowright" => Geyser.wren
  else                => none
}
