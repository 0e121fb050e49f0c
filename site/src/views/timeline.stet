// The strip that shows the day so far, the visits and the forecast, and on which a time is chosen.
import browser
import ../draw/pen { pen_for }
import ../draw/timeline { draw_timeline, tick_under }
import ../game

// These are pixels that a finger has slid, more sideways than up or down. Past `wobble` the page is
// kept from scrolling, and past `slide` the clock follows. A thumb's arc can go that far, so until
// `widest_arc` it may still turn and scroll.
const wobble = 4.0
const slide = 8.0
const widest_arc = 16.0

data Press { pointer: Int, x: F64, y: F64, sideways: F64 = 0.0, is_past_arc: Bool = false }

// Without `follows_drags`, a tick is chosen only when the press ends.
pub view Timeline(follows_drags: Bool, on.choose: Int) {
  var press: Press? = none
  var is_tap = false
  var fingers = Set<Int>()

  fn begin(event: PointerEvent) {
    if event.button != 0 { return }
    if event.touch {
      @fingers.add(event.id)
      if @fingers.size > 1 { return abandon() }
    }

    (@press, @is_tap) = (Press { pointer: event.id, x: event.x, y: event.y }, true)
    follow(event)
  }

  fn follow(event: PointerEvent) {
    began = @press else return
    if not follows_drags or event.id != began.pointer { return }
    across = (event.x - began.x).abs()
    sideways = if across > (event.y - began.y).abs() { across } else { 0.0 }
    @press = Press { ..began, sideways, is_past_arc: began.is_past_arc or sideways > widest_arc }
    if sideways > slide or not event.touch { @is_tap = false }
    if @is_tap { return }

    // A pen can scroll the page too.
    if event.touch or event.pen { game.drag_to(tick_of(event)) } else { on.choose(tick_of(event)) }
  }

  // `touch-action: pan-y` would settle this too soon, and once it has refused a scroll, the browser
  // zooms for a second finger without canceling the first.
  fn keep_page_still(handle: EventHandle) {
    current = @press else return
    touch = browser.event_of(handle)?.as<TouchEvent>() else return
    zoom = window.visual_viewport?.scale else 1.0
    if touch.touches.size == 1 and (current.is_past_arc or current.sideways * zoom > wobble) {
      touch.prevent_default()
    }
  }

  // The browser cancels a press when it begins to scroll or zoom.
  fn end(event: PointerEvent, is_canceled: Bool) {
    _ = @fingers.swap_remove(event.id)
    if @press?.pointer != event.id { return }
    if is_canceled { return abandon() }
    @press = none
    game.finish_drag()
  }

  fn abandon() {
    (@press, @is_tap) = (none, false)
    game.undo_drag()
  }

  // Go back and Go forward do this job for the keyboard.
  <div
    role="presentation"
    on.pointerdown={begin(event)}
    on.pointermove={follow(event)}
    on.touchmove={keep_page_still(event.handle)}
    on.pointerup={end(event, false)}
    on.pointercancel={end(event, true)}
    on.click={if event.click_count > 0 and @is_tap { on.choose(tick_of(event)) }}
  >
    <canvas
      id="timeline"
      role="img"
      aria-label="The day's eruptions and visits, with a dotted forecast"
      on.mount={await animate(element)}
    ></canvas>
  </div>
}

fn tick_of(event: PointerEvent) -> Int { tick_under(event.x, event.width, game.day.length) }

fn animate(canvas: HTMLCanvasElement) {
  loop {
    pen = pen_for(canvas) else return
    draw_timeline(pen, game.plan, game.attempt, game.ahead)
    _ = await Window.next_frame()
  }
}
