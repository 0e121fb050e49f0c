// The player: a face on the mountain, and one hand.
import browser
import ../rules/basin { Basin }
import ../rules/geyser { Geyser, Pair }
import ./color { between, cream, progress, rgb }
import ./light { Light }
import ./pen { Pen }
import ./plumbing { load }
import ./shot { Shot }
import ./stage { vent_x, vent_y }

// `reach` is how far the hand has gone toward each vent, and `effort` is how hard the vent is
// pushing back. They run from 0 to 1.
pub data Pose { reach: Pair<F64> = Pair { heron: 0.0, wren: 0.0 }, effort: F64 = 0.0 }

// Moves a little way toward holding a vent, or toward rest.
pub fn Pose.ease(edit self, basin: Basin, held: Geyser?, seconds: F64) {
  for geyser in Geyser.all {
    goal = if held == geyser { 1.0 } else { 0.0 }
    @reach.of(geyser) = between(@reach.of(geyser), goal, seconds * 20.0)
  }

  effort = held.map(geyser => progress(0.9, 1.35, load(basin.chambers.of(geyser)))) else 0.0
  @effort = between(@effort, effort, seconds * 6.0)
}

const crease = rgb(0x2f3566)
const aura = rgb(0xbff5ea)

pub fn draw_face(pen: Pen, shot: Shot, light: Light) {
  pose = shot.pose
  plumes = Geyser.all.count(geyser => shot.meters(geyser, shot.frame_number()) > 0)
  is_awake = pose.reach.heron + pose.reach.wren > 0.3
  color = light.on(crease).mix(aura, 0.6 * light.darkness)
  pen.at(-4.0, -232.0, () => {
    for side in [-1.0, 1.0] {
      pen.glow(side * 70.0, 28.0, 30.0, rgb(0xff8f7a).fade(0.15 + 0.55 * pose.effort))
      frown = 9.0 * pose.effort
      pen.stroke(
        Path2D("M{side * 24.0} {frown - 22.0} Q{side * 44.0} -31 {side * 64.0} -21"),
        5.0,
        color,
      )
      if is_awake {
        draw_open_eye(pen, side * 44.0, pose, light)
      } else {
        bend = if plumes > 0 { -15.0 } else { 13.0 }
        pen.stroke(Path2D("M{side * 44.0 - 16.0} 0 q16 {bend} 32 0"), 4.0, color)
      }
    }

    pen.stroke(Path2D("M3 2 L-9 34 q8 6 18 1"), 4.0, color)
    smile = 7.0 + 9.0 * F64(plumes) - 16.0 * pose.effort
    pen.stroke(Path2D("M-24 54 q24 {smile} 48 0"), 4.0, color)
  })
}

fn draw_open_eye(pen: Pen, x: F64, pose: Pose, light: Light) {
  eye = Path2D("M{x - 17.0} 0 q17 {8.0 * pose.effort - 22.0} 34 0 q-17 16 -34 0")
  pen.fill(eye, light.on(cream, share: 0.3))
  pen.inside(eye, () => pen.disc(x + 8.0 * (pose.reach.wren - pose.reach.heron), 1.5, 7.0, crease))
  pen.stroke(eye, 2.5, light.on(crease))
}

pub fn draw_hand(pen: Pen, shot: Shot, light: Light, geyser: Geyser) {
  reach = shot.pose.reach.of(geyser)
  if reach < 0.05 { return }
  side = vent_x(geyser).sign()
  x = between(side * 165.0, vent_x(geyser), reach)
    + 1.5 * shot.pose.effort * (shot.seconds * 40.0).sin()
  y = between(-130.0, vent_y - 12.0, reach)
  arm = Path2D("M{side * 128.0} -150 Q{x + side * 26.0} -170 {x} {y - 16.0}")
  fingers = Path2D("M{x - side * 16.0} {y - 8.0} q{-side * 22.0} 4 {-side * 31.0} 22")
  for spread in [-1.0, -0.33, 0.33, 1.0] {
    fingers.move_to(x + spread * 18.0 + side * 4.0, y - 2.0)
    fingers.quadratic_curve_to(
      x + spread * 27.0 + side * 6.0,
      y + 10.0,
      x + spread * 27.0 + side * 6.0,
      y + 32.0 - 5.0 * spread.abs(),
    )
  }

  pen.glow(x, y, 80.0, aura.fade(0.55 * reach))
  stone = light.on(rgb(0x7c8cc2), share: 0.6)
  for (rim, color) in [(2.5, light.on(crease)), (0.0, stone)] {
    pen.stroke_emerging(arm, 31.0 + 2.0 * rim, color.fade(reach), side * 115.0, side * 175.0)
    pen.stroke(fingers, 12.5 + 2.0 * rim, color.fade(reach))
    pen.oval(x + side * 2.0, y - 6.0, 28.0 + rim, 19.0 + rim, color.fade(reach))
  }
}
