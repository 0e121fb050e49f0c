// The day from left to right: Heron's plumes above a line, Wren's below it, and the visits behind.
import browser
import ../rules/day { Day, ticks_per_minute }
import ../rules/geyser { Geyser }
import ../rules/progress { standing_of }
import ../rules/week { Plan }
import ../rules/wish { Frame }
import ./color { Color, cream, ink, rgb }
import ./pen { Pen, through }
import ./wishes { color_of, draw_sign, draw_star, gold }

const left = 60.0
const right_margin = 18.0
const middle = 58.0
const bottom = 88.0
const pixels_per_meter = 0.68

data Chart { pen: Pen, length: Int }

fn Chart.x(self, tick: Int) -> F64 {
  left + (@pen.width - left - right_margin) * F64(tick) / F64(max(@length, 1))
}

fn y_of(geyser: Geyser, pixels: F64) -> F64 {
  if geyser == :heron { middle - pixels } else { middle + pixels }
}

pub fn draw_timeline(pen: Pen, plan: Plan, day: Day, ahead: [Frame]) {
  chart = Chart { pen, length: day.length }
  pen.box(0.0, 0.0, pen.width, pen.height, rgb(0x211a27))
  chart.draw_visits(plan, day.film)
  chart.draw_hours(plan)
  for geyser in Geyser.all {
    color = color_of(geyser)
    pen.write(geyser.title, 6.0, y_of(geyser, 12.0), 12.0, color, align: :left)
    pen.fill(chart.outline(geyser, day.film, 0), color)
    guess = chart.outline(geyser, ahead, day.now())
    pen.fill(guess, color.fade(0.22))
    pen.dots(guess, 1.6, 3.5, color)
    chart.draw_holds(geyser, day.holds)
  }

  if not day.is_over() {
    pen.line((chart.x(day.now()), 3.0), (chart.x(day.now()), bottom), 2.0, cream)
  }
}

fn Chart.draw_visits(self, plan: Plan, film: [Frame]) {
  for tour in plan.tours {
    standing = standing_of(tour, film)
    tint = match standing {
      :granted => gold.fade(0.24)
      :missed => cream.fade(0.05)
      :expected | :watching => cream.fade(0.14)
    }

    (from, to) = (@x(tour.arrives), @x(tour.leaves))
    @pen.box(from, 2.0, to - from, bottom - 2.0, tint, radius: 5.0)
  }

  // Where two visits overlap, the later one's sign goes at the foot.
  for index, tour in plan.tours {
    overlaps = index > 0 and tour.arrives < plan.tours[index - 1].leaves
    (x, y) = (@x((tour.arrives + tour.leaves) / 2), if overlaps { bottom - 11.0 } else { 13.0 })
    if tour.is_granted(film) {
      draw_star(@pen, x, y, 9.0, gold)
    } else {
      @pen.at(x, y, () => draw_sign(@pen, tour.wish), scale: 0.5)
    }
  }
}

fn Chart.draw_hours(self, plan: Plan) {
  @pen.line((left, middle), (@x(@length), middle), 1.0, cream.fade(0.3))
  hours_apart = if @pen.width < 560.0 { 2 } else { 1 }
  for tick in 0..@length by hours_apart * 60 * ticks_per_minute {
    @pen.write(plan.clock(tick).replace(":00", ""), @x(tick), bottom + 9.0, 11.0, cream.fade(0.7))
  }
}

// The shape of a geyser's plumes in some frames, of which the first is at the tick `first`.
fn Chart.outline(self, geyser: Geyser, frames: [Frame], first: Int) -> Path2D {
  path = Path2D()
  for i, frame in frames {
    if frame.of(geyser) <= 0 { continue }
    x = @x(first + i)
    if i == 0 or frames[i - 1].of(geyser) <= 0 { path.move_to(x, middle) }
    path.line_to(x, y_of(geyser, F64(frame.of(geyser)) * pixels_per_meter))
    if i == frames.size - 1 or frames[i + 1].of(geyser) <= 0 { path.line_to(x, middle) }
  }

  path
}

// A bar along the line, on the side of the geyser that was held.
fn Chart.draw_holds(self, geyser: Geyser, holds: [Geyser?]) {
  bars = Path2D()
  y = y_of(geyser, 3.0)
  for tick, held in holds {
    if held != geyser { continue }
    if tick == 0 or holds[tick - 1] != held { bars.move_to(@x(tick), y) }
    if tick == holds.size - 1 or holds[tick + 1] != held { bars.line_to(@x(tick + 1), y) }
  }

  @pen.stroke(bars, 4.0, rgb(0x8f9de0))
}
