// An eruption. The column stands as tall as the film says, and the spray and steam are worked out
// afresh each time from the frames that came before.
import browser
import math
import ../rules/geyser { Geyser }
import ./color { Color, progress, rgb, white }
import ./light { Light }
import ./pen { Pen, scatter }
import ./shot { Shot }
import ./stage { meter, vent_x, vent_y }

// These are in ticks.
const steam_life = 70
const spray_life = 22

pub fn draw_plume(pen: Pen, shot: Shot, light: Light, geyser: Geyser) {
  bright = light.on(white, share: 0.1)
  shaded = light.on(rgb(0xb5dcec), share: 0.45)
  height = F64(shot.meters(geyser, shot.frame_number())) * meter
  girth = if geyser == :heron { 1.0 } else { 0.85 }
  pen.at(vent_x(geyser), vent_y, () => {
    draw_steam(pen, shot, geyser, bright)
    if height > 0.0 {
      pen.glow(0.0, -height / 2.0, height * 0.7, shaded.fade(0.3 * light.darkness))
      draw_column(pen, height, girth, 0.0, shot.tick, shaded)
      draw_column(pen, height - 3.0, girth * 0.72, -0.28, shot.tick, bright)
    }

    draw_spray(pen, shot, geyser, bright)
  })
}

// Puffs race up the column and swell as they go. `lean` sets them off center, toward the sun.
fn draw_column(pen: Pen, height: F64, girth: F64, lean: F64, tick: F64, color: Color) {
  column =
    Path2D("M{-6.0 * girth} 2 L{-12.0 * girth} {-height * 0.8} H{12.0 * girth} L{6.0 * girth} 2z")
  crown = (8.0 + height * 0.05) * girth
  for i in 0..90 {
    risen = (scatter(i, 31) + tick * (0.05 + 0.03 * scatter(i, 32))).floor_mod(1.0)
    share = 1.0 - (1.0 - risen).pow(1.5)
    radius = (4.5 * girth + crown * share) * (0.55 + 0.45 * scatter(i, 33))
    x = (scatter(i, 34) * 2.0 - 1.0 + lean) * crown * share * (1.0 - share.powi(6)) * 1.25
    add_disc(column, x + lean * radius * 0.5, -share * max(height - radius, 0.0), radius)
  }

  pen.fill(column, color)
}

fn draw_spray(pen: Pen, shot: Shot, geyser: Geyser, color: Color) {
  drops = Path2D()
  for born in shot.frame_number() - spray_life..=shot.frame_number() {
    height = F64(shot.meters(geyser, born)) * meter
    if height <= 0.0 { continue }
    age = (shot.tick - F64(born)) / F64(spray_life + 1)
    for drop in born * 9..born * 9 + 9 {
      x = (scatter(drop, 35) * 2.0 - 0.85) * (14.0 + age * (26.0 + height * 0.16))
      y = -height * (0.45 + 0.5 * scatter(drop, 36)) * (1.0 - age * age) + 22.0 * age
      add_disc(drops, x, y, 1.0 + 1.8 * scatter(drop, 37))
    }
  }

  pen.fill(drops, color.fade(0.85))
}

fn draw_steam(pen: Pen, shot: Shot, geyser: Geyser, color: Color) {
  for born in shot.frame_number() - steam_life..=shot.frame_number() {
    height = F64(shot.meters(geyser, born)) * meter
    if height <= 0.0 { continue }
    age = (shot.tick - F64(born)) / F64(steam_life + 1)
    share = scatter(born, 38)
    x = (scatter(born, 39) - 0.5) * 44.0 + age * (30.0 + 110.0 * share)
    y = -height * share * 0.85 - age * 50.0
    radius = 14.0 + 14.0 * share + age * 34.0
    pen.glow(x, y, radius * 1.5, color.fade(0.24 * progress(0.0, 0.1, age) * (1.0 - age).powi(2)))
  }
}

// The thread of steam that's always rising from an open vent.
pub fn draw_wisp(pen: Pen, shot: Shot, light: Light, geyser: Geyser) {
  for i in 0..9 {
    age = (shot.seconds * 0.22 + F64(i) / 9.0).floor_mod(1.0)
    x = vent_x(geyser) + age * age * 30.0 + 5.0 * age * (age * 7.0 + F64(i)).sin()
    color = light.on(white, share: 0.4).fade(0.4 * (1.0 - age))
    pen.disc(x, vent_y - 4.0 - age * 70.0, 4.0 + age * 13.0, color)
  }
}

fn add_disc(path: Path2D, x: F64, y: F64, radius: F64) {
  path.move_to(x + radius, y)
  path.arc(x, y, radius, 0, math.tau)
}
