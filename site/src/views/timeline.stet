// The strip that shows the day so far, the visits and the forecast, and on which a time is chosen.
import browser
import ../draw/pen { pen_for }
import ../draw/timeline { draw_timeline, tick_under }
import ../game
import ../rules/chart_press { ChartPress, Move }

// The chart moves nothing itself. All that a press asks for goes to `on.move`.
pub view Timeline(follows_drags: Bool, on.move: Move) {
  var press = ChartPress(follows_drags)

  fn pass_on(asked: Move?) {
    if asked is some(move) { on.move(move) }
  }

  // `touch-action: pan-y` would settle this too soon, and once it has refused a scroll, the browser
  // zooms for a second finger without canceling the first.
  fn keep_page_still(handle: EventHandle) {
    touch = browser.event_of(handle)?.as<TouchEvent>() else return
    zoom = window.visual_viewport?.scale else 1.0
    if touch.touches.size == 1 and @press.holds_page_still(zoom) { touch.prevent_default() }
  }

  // Go back and Go forward do this job for the keyboard.
  <div
    role="presentation"
    on.pointerdown={pass_on(@press.begin(event, tick_of(event)))}
    on.pointermove={pass_on(@press.follow(event, tick_of(event)))}
    on.touchmove={keep_page_still(event.handle)}
    on.pointerup={pass_on(@press.lift(event))}
    on.pointercancel={pass_on(@press.cancel(event))}
    on.click={pass_on(@press.click(event, tick_of(event)))}
  >
    <canvas
      id="timeline"
      role="img"
      aria-label="The day's eruptions and visits, with a dotted forecast"
      on.mount={await animate(element)}
    ></canvas>
  </div>
}

fn tick_of(event: PointerEvent) -> Int { tick_under(event.x, event.width, game.day.length) }

fn animate(canvas: HTMLCanvasElement) {
  loop {
    pen = pen_for(canvas) else return
    draw_timeline(pen, game.plan, game.attempt, game.ahead)
    _ = await Window.next_frame()
  }
}
