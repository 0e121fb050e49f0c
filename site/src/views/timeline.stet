// The strip that shows the day so far, the visits and the forecast, and on which a time is chosen.
import browser
import ../draw/pen { pen_for }
import ../draw/timeline { draw_timeline, tick_under }
import ../game

// A finger that has slid this many pixels sideways is dragging, and not scrolling.
const slide = 8.0

data Press { pointer: Int, x: F64, y: F64 }

// Without `follows_drags`, a tick is chosen only when the press ends.
pub view Timeline(follows_drags: Bool, on.choose: Int) {
  var press: Press? = none
  var is_dragging = false

  fn choose(event: PointerEvent) { on.choose(tick_under(event.x, event.width, game.day.length)) }

  fn follow(event: PointerEvent) {
    began = @press else return
    if not follows_drags or event.id != began.pointer { return }
    is_sideways = (event.x - began.x).abs() > max(slide, (event.y - began.y).abs())
    if is_sideways or not event.touch { @is_dragging = true }
    if @is_dragging { choose(event) }
  }

  // Go back and Go forward do this job for the keyboard.
  <div
    role="presentation"
    on.pointerdown={
      if event.button != 0 { return }
      (@press, @is_dragging) = (Press { pointer: event.id, x: event.x, y: event.y }, false)
      follow(event)
    }
    on.pointermove={follow(event)}
    on.pointerup={@press = none}
    on.pointercancel={@press = none}
    on.click={if event.click_count > 0 and not @is_dragging { choose(event) }}
  >
    <canvas
      id="timeline"
      role="img"
      aria-label="The day's eruptions and visits, with a dotted forecast"
      on.mount={await animate(element)}
    ></canvas>
  </div>
}

fn animate(canvas: HTMLCanvasElement) {
  loop {
    pen = pen_for(canvas) else return
    draw_timeline(pen, game.plan, game.attempt, game.ahead)
    _ = await Window.next_frame()
  }
}
