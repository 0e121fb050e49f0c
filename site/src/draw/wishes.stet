// The signs for what each party is hoping to see.
import browser
import math { tau }
import ../rules/chamber { highest_plume }
import ../rules/geyser { Geyser }
import ../rules/tour { Tour }
import ../rules/wish { Wish }
import ./color { Color, cream, ink, rgb }
import ./pen { Pen, through }
import ./shot { Shot }
import ./stage { meter, sky_top, vent_x, vent_y }
import ./visitors { party_x }

pub const gold = rgb(0xffc857)

// These match --heron and --wren in style.css.
pub fn color_of(geyser: Geyser) -> Color {
  rgb(if geyser == :heron { 0x7fd4f0 } else { 0xffa987 })
}

pub fn draw_wishes(pen: Pen, shot: Shot) {
  for index, tour in shot.plan.tours {
    if tour.is_present(shot.frame_number()) {
      draw_bubble(pen, party_x(index), tour, shot.has_granted(tour))
    }
  }

  for geyser in Geyser.all {
    if next_height(shot, geyser) is some(meters) {
      draw_mark(pen, geyser, meters, "wish {meters} m", gold, 1.0)
    }
  }
}

// The height that's wanted of a geyser by a party that's here, or will be within 90 minutes.
fn next_height(shot: Shot, geyser: Geyser) -> Int? {
  for tour in shot.plan.tours {
    :tall(wanted, meters) = tour.wish else continue
    is_near = tour.arrives - 450 <= shot.frame_number() + 1 < tour.leaves
    if wanted == geyser and is_near and not shot.has_granted(tour) { return meters }
  }

  none
}

// How high a held geyser would go if it were released now.
pub fn draw_promise(pen: Pen, geyser: Geyser, meters: Int) {
  draw_mark(pen, geyser, meters, "now {meters} m", color_of(geyser), -1.0)
}

// A dotted line at a height over a vent. Its label is on the outer side if `side` is 1.
fn draw_mark(pen: Pen, geyser: Geyser, meters: Int, label: Str, color: Color, side: F64) {
  (x, y) = (vent_x(geyser), vent_y - F64(meters) * meter)
  line = through([(x - 44.0, y), (x + 44.0, y)])
  pen.stroke(line, 7.0, ink.fade(0.5))
  pen.dots(line, 4.0, 8.0, color)
  label_x = x + x.sign() * side * 92.0
  pen.box(label_x - 48.0, y - 13.0, 96.0, 26.0, ink.fade(0.8), radius: 13.0)
  pen.write(label, label_x, y + 1.0, 15.0, color)
}

// Even the highest mark has its whole label in the scene.
expect vent_y - F64(highest_plume) * meter - 13.0 >= sky_top

fn draw_bubble(pen: Pen, x: F64, tour: Tour, is_granted: Bool) {
  pen.at(x, -124.0, () => {
    color = if is_granted { gold } else { ink.fade(0.88) }
    pen.box(-36.0, -24.0, 72.0, 46.0, color, radius: 14.0)
    pen.fill(Path2D("M-7 22 l7 11 l7-11z"), color)
    if is_granted { draw_star(pen, 0.0, 0.0, 17.0, ink) } else { draw_sign(pen, tour.wish) }
  })
}

// A picture of a wish, about 56 units by 32, centered on the origin.
pub fn draw_sign(pen: Pen, wish: Wish) {
  match wish {
    :tall(geyser, _) => {
      draw_spout(pen, -10.0, geyser)
      pen.stroke(Path2D("M12 12 v-24 m-6 6 l6-6 l6 6"), 3.0, cream)
    }
    :together => {
      draw_spout(pen, -19.0, :heron)
      pen.stroke(Path2D("M-5 2 h10 M0-3 v10"), 3.0, cream)
      draw_spout(pen, 19.0, :wren)
    }
    :alternating => {
      draw_spout(pen, -21.0, :heron)
      pen.stroke(Path2D("M-8-2 h15 l-4-4 M8 6 h-15 l4 4"), 2.6, cream)
      draw_spout(pen, 21.0, :wren)
    }
  }
}

fn draw_spout(pen: Pen, x: F64, geyser: Geyser) {
  pen.fill(
    Path2D("M{x - 2.0} 15 l-3-19 a5 5 0 0 1 0-8 a5 5 0 0 1 10 0 a5 5 0 0 1 0 8 l-3 19z"),
    color_of(geyser),
  )
}

pub fn draw_star(pen: Pen, x: F64, y: F64, radius: F64, color: Color) {
  points = List.filled_by(10, i => {
    reach = if i % 2 == 0 { radius } else { radius * 0.45 }
    (x + reach * (F64(i) * tau / 10.0).sin(), y - reach * (F64(i) * tau / 10.0).cos())
  })

  pen.fill(through(points), color)
}
