// The picture on the first screen: a real Monday, played by a spirit who does as the ranger says.
import browser
import ../draw/cutaway { draw_cutaway, whole_scene }
import ../draw/pen { pen_for }
import ../draw/shot { Shot }
import ../draw/spirit { Pose }
import ../draw/stage { frame }
import ../rules/advice { next_step }
import ../rules/day { Day }
import ../rules/week { Weekday }

const plan = Weekday.monday.plan()

// This is slower than the game, since it's only there to be looked at.
const ticks_per_second = 12.0

pub view Cover() {
  <canvas
    role="img"
    aria-label="Two geysers erupt in front of a smiling mountain, with their chambers shown below"
    on.mount={await animate(element)}
  ></canvas>
}

// Just after the second wish, when both geysers are up.
fn opening_scene() -> Day {
  var day = Day(plan.weather, plan.length)
  while not plan.tours[1].is_granted(day.film) and not day.is_over() { step(edit day) }
  for _ in 0..4 { step(edit day) }
  day
}

fn step(edit day: Day) { day.step(next_step(plan.tours, day).vent()) }

fn animate(canvas: HTMLCanvasElement) {
  var day = opening_scene(), pose = Pose {}, partial_tick = 0.0, seconds = 0.0
  var last_frame = await Window.next_frame()
  loop {
    pen = pen_for(canvas) else return
    shot = Shot { plan, film: day.film, tick: F64(day.now()) - 1.0 + partial_tick, seconds, pose }
    frame(pen, whole_scene, bounds => draw_cutaway(pen, bounds, shot, day.basin))

    now = await Window.next_frame()
    is_still = Window.matches_media("(prefers-reduced-motion: reduce)")
    elapsed = if is_still { 0.0 } else { min((now - last_frame) / 1000.0, 0.25) }
    last_frame = now
    seconds += elapsed
    partial_tick += elapsed * ticks_per_second
    while partial_tick >= 1.0 {
      partial_tick -= 1.0
      if day.is_over() { day = Day(plan.weather, plan.length) }
      step(edit day)
    }

    pose.ease(day.basin, day.holds.last() else none, elapsed)
  }
}
