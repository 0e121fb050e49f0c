// The whole scene, from the sky down to the magma.
import ../rules/day { Day }
import ./color { rgb }
import ./pen { Pen }
import ./plumbing { draw_plumbing }
import ./rock { draw_rock }
import ./stage { Bounds, frame, rock_bottom, sky_top }

const whole_scene = Bounds { left: -350.0, right: 350.0, top: sky_top, bottom: rock_bottom }

// `seconds` keeps the bubbles moving, even while the day is paused.
pub fn draw_cutaway(pen: Pen, width: F64, height: F64, day: Day, seconds: F64) {
  frame(pen, width, height, whole_scene, bounds => {
    pen.box(bounds.left, bounds.top, bounds.width(), -bounds.top, rgb(0x9fd0dc))
    draw_rock(pen, bounds, day.weather.fire, seconds)
    draw_plumbing(pen, bounds, day.basin, seconds)
  })
}
