// The mountain, the forest and the flat that the geysers stand on.
import browser
import ../rules/geyser { Geyser }
import ./color { Color, cream, ink, rgb }
import ./light { Light }
import ./pen { Pen, below, scatter, through }
import ./stage { Bounds, boardwalk_y, road_y, vent_x, vent_y }

const horizon = road_y - 12.0

pub fn draw_mountains(pen: Pen, bounds: Bounds, light: Light) {
  far = below(bounds.left, bounds.right, horizon, x => ridge(x, -165.0, 55.0), step: 55.0)
  pen.fill(far, light.on(rgb(0x7f9cc0)).mix(light.horizon, 0.35))

  peak = Path2D(
    "M-400-70 L-290-150 L-225-178 L-150-262 L-100-290 L-52-352 L-14-368 L22-358 L62-318 L104-298 L170-226 L240-186 L310-134 L410-70z"
  )
  snow = Path2D(
    "M-170-400 V-262 L-104-270 L-84-292 L-58-276 L-34-304 L-6-284 L24-306 L52-280 L78-290 L112-258 L170-262 V-400z"
  )
  shade = Path2D("M-14-368 L30-322 L70-290 L96-230 L84-180 L130-130 L150-70 H500 V-400z")
  pen.fill(peak, light.on(rgb(0x5f6f9e)))
  pen.inside(peak, () => {
    pen.fill(snow, light.on(rgb(0xe9eef5), share: 0.85))
    pen.fill(shade, rgb(0x2b2a5c).fade(0.22))
    pen.wash(-420.0, -170.0, 840.0, 100.0, light.horizon.fade(0.0), light.horizon.fade(0.35))
  })
}

fn ridge(x: F64, height: F64, roughness: F64) -> F64 {
  height + roughness * (0.6 * (x / 150.0 + 1.0).sin() + 0.4 * (x * 1.7).sin())
}

pub fn draw_forest(pen: Pen, bounds: Bounds, light: Light) {
  hills =
    below(bounds.left, bounds.right, horizon + 2.0, x => horizon - 22.0 + 12.0 * (x / 140.0).cos())
  pen.fill(hills, light.on(rgb(0x4d7f78)))
  pen.fill(pines(bounds, 17.0, horizon - 8.0, 30.0), light.on(rgb(0x3a6b68)))
  pen.fill(pines(bounds, 29.0, horizon + 3.0, 42.0), light.on(rgb(0x24504f)))
}

// A row of trees, which grow taller away from the hot ground in the middle.
fn pines(bounds: Bounds, spacing: F64, ground: F64, height: F64) -> Path2D {
  row = Path2D()
  first = (bounds.left / spacing).to_int_clamped(-500, 500) - 2
  for i in first..(bounds.right / spacing).to_int_clamped(-500, 500) + 3 {
    x = (F64(i) + scatter(i, 21)) * spacing
    tall = height * (0.55 + 0.5 * scatter(i, 22)) * (0.8 + min((x / 420.0).powi(2), 1.8))
    for (foot, spread) in [(0.0, 0.24), (0.24, 0.19), (0.48, 0.13)] {
      row.move_to(x - tall * spread, ground - tall * foot)
      row.line_to(x, ground - tall * (foot + 0.52))
      row.line_to(x + tall * spread, ground - tall * foot)
    }
  }

  row
}

pub fn draw_flat(pen: Pen, bounds: Bounds, light: Light) {
  (left, width) = (bounds.left, bounds.width())
  pen.wash(left, horizon, width, 1.0 - horizon, light.on(rgb(0xc9b98a)), light.on(rgb(0xf1e3c0)))
  pen.box(left, road_y - 5.0, width, 9.0, light.on(rgb(0x9c8a74)))
  for (x, size) in [(-440.0, 1.0), (415.0, 0.75), (-720.0, 0.6), (680.0, 1.0)] {
    pen.at(x, -22.0, () => draw_hot_pool(pen, light), scale: size)
  }

  for geyser in Geyser.all {
    pen.oval(vent_x(geyser), -17.0, 100.0, 15.0, light.on(rgb(0xe0a45c)).fade(0.7))
  }

  draw_boardwalk(pen, light)
}

// Each ring is a different kind of life, at the temperature that suits it.
fn draw_hot_pool(pen: Pen, light: Light) {
  rings = [(78.0, 0xd9853f), (66.0, 0xf2c94c), (55.0, 0x7fd0b0), (42.0, 0x3aa7c9), (24.0, 0x2577b5)]
  for (radius, code) in rings {
    pen.oval(0.0, 0.0, radius, radius * 0.2, light.on(rgb(code)))
  }
}

fn draw_boardwalk(pen: Pen, light: Light) {
  (wood, dark_wood) = (light.on(rgb(0xb07f52)), light.on(rgb(0x6e4732)))
  y = boardwalk_y
  pen.fill(through([(-9.0, road_y + 4.0), (9.0, road_y + 4.0), (20.0, y), (-20.0, y)]), wood)
  pen.fill(
    through([(-118.0, y - 12.0), (118.0, y - 12.0), (128.0, y + 4.0), (-128.0, y + 4.0)]),
    wood,
  )
  pen.box(-128.0, y + 4.0, 256.0, 4.0, dark_wood)
  for post in -4..=4 {
    pen.box(F64(post) * 30.0 - 2.0, y + 6.0, 4.0, 7.0, dark_wood)
  }
}

pub fn draw_cone(pen: Pen, light: Light, geyser: Geyser) {
  outline = match geyser {
    :heron => "M-72 0 q8-10 24-11 q4-10 16-11 q6-6 14-12 h36 q8 6 13 13 q14 0 18 10 q16 1 23 11z"
    :wren => "M-58 0 q6-9 20-10 q4-10 15-12 q3-8 10-12 h26 q7 4 9 11 q13 2 16 13 q14 1 20 10z"
  }

  cone = Path2D(outline)
  pen.at(vent_x(geyser), 0.0, () => {
    pen.fill(cone, light.on(rgb(0xeadbc4)))
    pen.inside(cone, () => {
      pen.fill(Path2D("M8-36 q6 16 22 36 h60 v-40z"), ink.fade(0.16))
      pen.stroke(Path2D("M-80-9 q80 7 160 0 M-80-21 q80 7 160 0"), 1.5, light.on(rgb(0xc48f55)))
    })

    pen.stroke(cone, 1.5, light.on(rgb(0x9c7550)))
    pen.oval(0.0, vent_y + 1.0, 12.0, 3.5, rgb(0x2a1826))
  })
}
