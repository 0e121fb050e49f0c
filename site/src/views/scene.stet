// The canvas that the day is played on.
import browser
import ../draw/cutaway { draw_cutaway, whole_scene }
import ../draw/pen { pen_for }
import ../draw/shot { Shot }
import ../draw/stage { frame }
import ../game

pub view Scene() {
  <canvas
    id="scene"
    role="img"
    aria-label="A cutaway of two geysers and the chambers that they share"
    on.mount={await animate(element)}
  ></canvas>
}

fn animate(canvas: HTMLCanvasElement) {
  loop {
    seconds = await Window.next_frame() / 1000.0
    pen = pen_for(canvas) else return
    shot = Shot { plan: game.plan, film: game.day.film, tick: game.tick_showing(), seconds }
    frame(pen, whole_scene, bounds => draw_cutaway(pen, bounds, shot, game.day.basin))
  }
}
