// The strip that shows the day so far, the visits and the forecast.
import browser
import ../draw/pen { pen_for }
import ../draw/timeline { draw_timeline }
import ../game

pub view Timeline() {
  <canvas
    id="timeline"
    role="img"
    aria-label="The day's eruptions and visits, with a dotted forecast"
    on.mount={await animate(element)}
  ></canvas>
}

fn animate(canvas: HTMLCanvasElement) {
  loop {
    pen = pen_for(canvas) else return
    draw_timeline(pen, game.plan, game.day, game.ahead)
    _ = await Window.next_frame()
  }
}
