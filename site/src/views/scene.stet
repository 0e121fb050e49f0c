// The canvas that the day is played on.
import browser
import ../draw/cutaway { draw_cutaway }
import ../draw/pen { pen_for }
import ../game

pub view Scene() {
  <canvas
    id="scene"
    role="img"
    aria-label="A cutaway of two geysers and the chambers that they share"
    on.mount={await animate(element)}
  ></canvas>
}

fn animate(canvas: HTMLCanvasElement) {
  loop {
    seconds = await Window.next_frame() / 1000.0
    pen = pen_for(canvas) else return
    draw_cutaway(pen, F64(canvas.client_width), F64(canvas.client_height), game.day, seconds)
  }
}
