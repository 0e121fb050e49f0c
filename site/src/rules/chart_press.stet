// What a press on the chart has become, and what that asks of the clock.

// A finger or a pen may yet turn out to be scrolling or zooming the page, so its moves are a drag,
// which is either finished or undone. A tap's and a mouse's are for good.
pub type Move = go_to(tick: Int) | drag_to(tick: Int) | finish_drag | undo_drag

// These are pixels that a finger has slid, more sideways than up or down. Past `wobble` the page is
// kept from scrolling, and past `slide` the clock follows. A thumb's arc can go that far, so until
// `widest_arc` it may still turn and scroll.
const wobble = 4.0
const slide = 8.0
const widest_arc = 16.0

// A press only goes from one of these to a later one. The clock follows it from `arc` on, which is
// where a mouse or a pen starts.
type Stage = tap | arc | drag

// `x` and `y` are where it came down.
data Contact { pointer: Int, x: F64, y: F64, sideways: F64 = 0.0, stage: Stage = :tap }

// A tap that has lifted waits for the browser's click.
type State = idle | down(Contact) | tapped

// Without `follows_drags`, every press is a tap, however far it slides.
pub type ChartPress { follows_drags: Bool, state: State = :idle, fingers: Set<Int> = Set() }

pub fn ChartPress.new(follows_drags: Bool) -> ChartPress { ChartPress { follows_drags } }

// Here and below, `tick` is the one that's under the pointer.
pub fn ChartPress.begin(edit self, event: PointerEvent, tick: Int) -> Move? {
  if event.button != 0 { return none }
  if event.touch {
    @fingers.add(event.id)
    if @fingers.size > 1 { return @abandon() }
  }

  @state = :down(Contact { pointer: event.id, x: event.x, y: event.y })
  @follow(event, tick)
}

pub fn ChartPress.follow(edit self, event: PointerEvent, tick: Int) -> Move? {
  if not @follows_drags { return none }
  contact = (try @contact_of(event)).moved_to(event)
  @state = :down(contact)
  if contact.stage == :tap { return none }
  if event.touch or event.pen { Move.drag_to(tick) } else { Move.go_to(tick) }
}

pub fn ChartPress.lift(edit self, event: PointerEvent) -> Move? {
  _ = @fingers.swap_remove(event.id)
  contact = try @contact_of(event)
  @state = if contact.stage == :tap { :tapped } else { :idle }
  if @follows_drags { Move.finish_drag } else { none }
}

// The browser cancels a press when it begins to scroll or zoom.
pub fn ChartPress.cancel(edit self, event: PointerEvent) -> Move? {
  _ = @fingers.swap_remove(event.id)
  if @contact_of(event) is none { none } else { @abandon() }
}

// A click with no count came from a key or a screen reader, and has no place on the chart.
pub fn ChartPress.click(self, event: PointerEvent, tick: Int) -> Move? {
  is_tap = @state == :tapped or (@state is :down(contact) and contact.stage == :tap)
  if event.click_count > 0 and is_tap { Move.go_to(tick) } else { none }
}

// Whether a lone finger's move has to be kept from scrolling a page that's enlarged by `zoom`.
pub fn ChartPress.holds_page_still(self, zoom: F64) -> Bool {
  @state is :down(contact) and (contact.stage == :drag or contact.sideways * zoom > wobble)
}

fn ChartPress.abandon(edit self) -> Move? {
  @state = :idle
  if @follows_drags { Move.undo_drag } else { none }
}

// This is none unless the event is of the pointer that's pressing.
fn ChartPress.contact_of(self, event: PointerEvent) -> Contact? {
  if @state is :down(contact) and contact.pointer == event.id { contact } else { none }
}

fn Contact.moved_to(self, event: PointerEvent) -> Contact {
  across = (event.x - @x).abs()
  sideways = if across > (event.y - @y).abs() { across } else { 0.0 }
  stage: Stage = if @stage == :drag or sideways > widest_arc {
    :drag
  } else if @stage == :arc or sideways > slide or not event.touch {
    :arc
  } else {
    :tap
  }

  Contact { ..self, sideways, stage }
}
