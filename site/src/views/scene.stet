// The canvas that the day is played on.
import browser
import ../draw/cutaway { draw_cutaway, whole_scene }
import ../draw/pen { pen_for }
import ../draw/shot { Shot }
import ../draw/spirit { Pose }
import ../draw/stage { frame }
import ../draw/wishes { draw_promise }
import ../game
import ../hand
import ../playback

pub view Scene() {
  <canvas
    id="scene"
    role="img"
    aria-label="A cutaway of two geysers and the chambers that they share"
    on.pointerdown={hand.press_pointer(
      if event.x < event.width / 2.0 { :heron } else { :wren },
      event,
    )}
    on.contextmenu={event.prevent_default()}
    on.mount={await animate(element)}
  ></canvas>
}

fn animate(canvas: HTMLCanvasElement) {
  var pose = Pose {}, seconds = 0.0
  loop {
    now = await Window.next_frame() / 1000.0
    pose.ease(game.day.basin, hand.held, now - seconds)
    seconds = now
    pen = pen_for(canvas) else return
    shot = Shot {
      plan: game.plan,
      film: game.day.film,
      tick: playback.tick_showing(),
      seconds,
      pose,
    }

    frame(pen, whole_scene, bounds => {
      draw_cutaway(pen, bounds, shot, game.day.basin)
      if hand.held is some(geyser) and game.promised_height is some(meters) {
        draw_promise(pen, geyser, meters)
      }
    })
  }
}
