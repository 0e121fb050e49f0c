// The sky, with its sun and clouds by day, and its moon, stars and aurora by night.
import browser
import math { pi }
import ./color { cream, progress, rgb, white }
import ./light { Light }
import ./pen { Pen, scatter }
import ./shot { Shot }
import ./stage { Bounds }

pub fn draw_sky(pen: Pen, bounds: Bounds, light: Light, seconds: F64) {
  pen.wash(bounds.left, bounds.top, bounds.width(), -bounds.top - 70.0, light.zenith, light.horizon)
  if light.darkness > 0.0 {
    draw_stars(pen, bounds, light.darkness, seconds)
    draw_aurora(pen, bounds, progress(21.5, 23.0, light.hour), seconds)
    draw_moon(pen, light)
  }

  draw_sun(pen, light)
  for i in 0..7 { draw_cloud(pen, light, i, seconds) }
}

fn draw_sun(pen: Pen, light: Light) {
  angle = pi * progress(5.0, 20.5, light.hour)
  (x, y) = (-470.0 * angle.cos(), -40.0 - 360.0 * angle.sin())
  color = cream.mix(rgb(0xffd27a), 1.0 - angle.sin()).fade(1.0 - light.darkness)
  pen.glow(x, y, 130.0, color.fade(0.55))
  pen.disc(x, y, 27.0, color)
}

fn draw_moon(pen: Pen, light: Light) {
  risen = progress(19.0, 24.0, light.hour)
  (x, y) = (-400.0 + 90.0 * risen, -200.0 - 170.0 * risen)
  pen.glow(x, y, 90.0, cream.fade(0.3 * light.darkness))
  pen.disc(x, y, 21.0, cream.fade(light.darkness))
  for (across, down, size) in [(-7.0, -5.0, 5.0), (6.0, 7.0, 3.5), (8.0, -8.0, 2.2)] {
    pen.disc(x + across, y + down, size, rgb(0xd8cdb8).fade(light.darkness))
  }
}

fn draw_stars(pen: Pen, bounds: Bounds, darkness: F64, seconds: F64) {
  for i in 0..110 {
    x = bounds.left + bounds.width() * scatter(i, 11)
    y = bounds.top + (-bounds.top - 120.0) * scatter(i, 12)
    twinkle = 0.7 + 0.3 * (seconds * 2.0 + F64(i)).sin()
    pen.disc(x, y, 0.6 + 1.2 * scatter(i, 13), white.fade(darkness * twinkle))
  }
}

fn draw_aurora(pen: Pen, bounds: Bounds, strength: F64, seconds: F64) {
  if strength <= 0.0 { return }
  var x = (bounds.left / 10.0).floor() * 10.0
  while x < bounds.right {
    hem = -270.0
      + 36.0 * (x / 170.0 + seconds * 0.2).sin()
      + 12.0 * (x / 55.0 - seconds * 0.3).sin()
    green = rgb(0x5cf2b0).fade(strength * (0.26 + 0.1 * (x / 31.0 + seconds * 0.7).sin()))
    pen.wash(x, hem - 150.0, 10.0, 150.0, rgb(0x8a5cf2).fade(0.0), green)
    pen.wash(x, hem, 10.0, 22.0, green, green.fade(0.0))
    x += 10.0
  }
}

fn draw_cloud(pen: Pen, light: Light, index: Int, seconds: F64) {
  drift = light.hour * 60.0 + seconds * 1.5
  x = (F64(index) * 285.0 + drift * (0.6 + scatter(index, 14))).floor_mod(2000.0) - 1000.0
  y = -250.0 - 160.0 * scatter(index, 15)
  color = white.mix(light.horizon, 0.45).fade(0.55 - 0.45 * light.darkness)
  cloud = Path2D(
    "M-80 0 a12 12 0 0 1 8-19 a24 24 0 0 1 40-13 a30 30 0 0 1 56 4 a20 20 0 0 1 32 10 a10 10 0 0 1 20 18z"
  )
  pen.at(x, y, () => pen.fill(cloud, color), scale: 0.6 + 0.6 * scatter(index, 16))
}

// A rainbow stands over the basin for a while after a wish comes true.
pub fn draw_rainbow(pen: Pen, shot: Shot, light: Light) {
  var strength = 0.0
  for tour in shot.plan.tours {
    :granted(tick) = tour.verdict(shot.film) else continue
    age = shot.tick - F64(tick)
    strength = max(strength, min(progress(0.0, 3.0, age), progress(110.0, 60.0, age)))
  }

  if strength <= 0.0 { return }
  for i, code in [0xff5a5a, 0xffa94d, 0xffe66d, 0x6ee787, 0x58b6ff, 0xb48cff] {
    band = Path2D()
    band.arc(0, -40, 335.0 - F64(i) * 7.0, pi, 0)
    pen.stroke(band, 7.0, rgb(code).fade(strength * (0.45 - 0.25 * light.darkness)))
  }
}
