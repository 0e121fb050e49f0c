// Everything above ground, from the back to the front.
import ../rules/geyser { Geyser }
import ./land { draw_cone, draw_flat, draw_forest, draw_mountains }
import ./light { light_at }
import ./pen { Pen }
import ./plume { draw_plume, draw_wisp }
import ./shot { Shot }
import ./sky { draw_rainbow, draw_sky }
import ./spirit { draw_face }
import ./stage { Bounds }
import ./visitors { draw_bus, draw_party }

pub fn draw_park(pen: Pen, bounds: Bounds, shot: Shot) {
  light = light_at(shot.hour())
  draw_sky(pen, bounds, light, shot.seconds)
  draw_mountains(pen, bounds, light)
  draw_face(pen, shot, light)
  draw_rainbow(pen, shot, light)
  draw_forest(pen, bounds, light)
  draw_flat(pen, bounds, light)
  for index, tour in shot.plan.tours { draw_bus(pen, shot, light, index, tour) }
  for index, tour in shot.plan.tours { draw_party(pen, shot, light, index, tour) }
  for geyser in Geyser.all {
    draw_cone(pen, light, geyser)
    if shot.is_open(geyser) { draw_wisp(pen, shot, light, geyser) }
    draw_plume(pen, shot, light, geyser)
  }
}
