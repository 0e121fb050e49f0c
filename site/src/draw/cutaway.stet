// The whole scene, from the sky down to the magma.
import ../rules/basin { Basin }
import ../rules/geyser { Geyser }
import ./light { light_at }
import ./park { draw_park }
import ./pen { Pen }
import ./plumbing { draw_plumbing }
import ./rock { draw_rock }
import ./shot { Shot }
import ./spirit { draw_hand }
import ./stage { Bounds, rock_bottom, sky_top }
import ./wishes { draw_wishes }

pub const whole_scene = Bounds { left: -350.0, right: 350.0, top: sky_top, bottom: rock_bottom }

pub fn draw_cutaway(pen: Pen, bounds: Bounds, shot: Shot, basin: Basin) {
  draw_park(pen, bounds, shot)
  draw_rock(pen, bounds, shot.plan.weather.fire, shot.seconds)
  light = light_at(shot.hour())
  pen.wash(bounds.left, 0.0, bounds.width(), 230.0, light.cast.fade(0.9), light.cast.fade(0.0))
  draw_plumbing(pen, basin, shot.seconds)
  for geyser in Geyser.all { draw_hand(pen, shot, light, geyser) }
  draw_wishes(pen, shot)
}
