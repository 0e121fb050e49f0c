// A browser sends no click for a tap beside another finger, which may be holding a vent.
import browser

// This is true from when a second finger comes down until a press next begins alone.
var are_several = false

// The page calls this for every press.
pub fn note_whether_alone(event: PointerEvent) {
  is_first = browser.event_of(event.handle)?.as<browser.PointerEvent>()?.is_primary
  @are_several = is_first == false
}

// A button that answers such a tap, as well as a click.
pub view Button(is_enabled: Bool = true, on.press, children: view(), ...button) {
  var finger: Int? = none

  <button
    disabled={not is_enabled}
    on.click={on.press()}
    on.pointerdown={
      if event.touch and is_enabled {
        @finger = event.id
        let_slide_off(event)
      }
    }
    on.pointerleave={if @finger == event.id { @finger = none }}
    on.pointerup={if @finger == event.id and @are_several and is_enabled { on.press() }}
    // If a browser does click for that tap, it would count twice.
    on.touchend={if @are_several { event.prevent_default() }}
    ...
  >
    children()
  </button>
}

// A touch stays with the element that it began on, which otherwise never hears it leave.
fn let_slide_off(event: PointerEvent) {
  touched = browser.event_of(event.handle)?.target?.as<Element>() else return
  if touched.has_pointer_capture(event.id) { touched.release_pointer_capture(event.id) }
}
