// The cut face of the mountain, and the fire underneath it.
import browser
import ./color { Color, rgb }
import ./pen { Pen, below, scatter }
import ./stage { Bounds }

// The depth at which each layer begins.
const strata: List<(F64, Color)> = [
  (0.0, rgb(0xd9b382)),
  (20.0, rgb(0xb9794d)),
  (62.0, rgb(0x96553f)),
  (112.0, rgb(0x75403c)),
  (170.0, rgb(0x573139)),
  (232.0, rgb(0x3d2433)),
]

const magma = rgb(0xff6a2b)

pub fn draw_rock(pen: Pen, bounds: Bounds, fire: Int, seconds: F64) {
  for (depth, color) in strata {
    fold = min(depth / 8.0, 11.0)
    layer = below(
      bounds.left,
      bounds.right,
      bounds.bottom + 2.0,
      x => depth + fold * ((x / 130.0 + depth).sin() + 0.4 * (x / 47.0 - depth).sin()),
    )

    pen.fill(layer, color)
  }

  draw_pebbles(pen, bounds)
  draw_magma(pen, bounds, F64(fire) / 100.0, seconds)
}

fn draw_pebbles(pen: Pen, bounds: Bounds) {
  for i in 0..150 {
    x = (scatter(i, 1) - 0.5) * 2000.0
    if not (bounds.left < x < bounds.right) { continue }
    size = 2.0 + 6.0 * scatter(i, 3)
    tint = if i % 2 == 0 { rgb(0xffe3b8).fade(0.12) } else { rgb(0x1d1020).fade(0.16) }
    pen.oval(x, 30.0 + 250.0 * scatter(i, 2), size, size * 0.55, tint)
  }
}

fn draw_magma(pen: Pen, bounds: Bounds, heat: F64, seconds: F64) {
  floor = bounds.bottom + 2.0
  pen.wash(
    bounds.left,
    floor - 110.0,
    bounds.width(),
    110.0,
    magma.fade(0.0),
    magma.fade(heat * 0.5),
  )
  for (rise, color) in [(17.0, magma), (7.0, rgb(0xffb347))] {
    pool = below(
      bounds.left,
      bounds.right,
      floor,
      x => floor - rise * heat + 4.0 * (x / 60.0 + rise + seconds * 0.6).sin(),
    )

    pen.fill(pool, color)
  }
}
