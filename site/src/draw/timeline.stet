// The day from left to right: Heron's plumes above a line, Wren's below it, and the visits behind.
import browser
import ../rules/attempt { Attempt }
import ../rules/day { ticks_per_minute }
import ../rules/geyser { Geyser }
import ../rules/standing { standing_of }
import ../rules/week { Plan }
import ../rules/wish { Frame }
import ./color { Color, cream, ink, rgb }
import ./pen { Pen, through }
import ./wishes { color_of, draw_sign, draw_star, gold }

const left = 60.0
const right_margin = 18.0
const middle = 58.0
const bottom = 88.0
const pixels_per_meter = 0.68

const hand = rgb(0x8f9de0)

// What was played after the clock is solid and gray, where the forecast is dotted and in color.
const faded = cream.fade(0.3)

data Chart { pen: Pen, length: Int }

fn Chart.x(self, tick: Int) -> F64 {
  left + (@pen.width - left - right_margin) * F64(tick) / F64(max(@length, 1))
}

// The whole minute of the day that's nearest to a place across a chart.
pub fn tick_under(x: F64, width: F64, length: Int) -> Int {
  minutes = (x - left) / (width - left - right_margin) * F64(length) / F64(ticks_per_minute)
  minutes.round().to_int_clamped(0, length / ticks_per_minute) * ticks_per_minute
}

fn y_of(geyser: Geyser, pixels: F64) -> F64 {
  if geyser == :heron { middle - pixels } else { middle + pixels }
}

pub fn draw_timeline(pen: Pen, plan: Plan, attempt: Attempt, ahead: [Frame]) {
  day = attempt.day
  whole = attempt.whole()
  chart = Chart { pen, length: day.length }
  pen.box(0.0, 0.0, pen.width, pen.height, rgb(0x211a27))
  chart.draw_visits(plan, day.film)
  chart.draw_hours(plan)
  for geyser in Geyser.all {
    color = color_of(geyser)
    pen.write(geyser.title, 6.0, y_of(geyser, 12.0), 12.0, color, align: :left)
    pen.fill(chart.outline(geyser, day.film, 0), color)
    pen.fill(chart.outline(geyser, whole.film[day.now()..], day.now()), faded)
    pen.stroke(chart.bars(geyser, whole.holds[day.now()..], day.now()), 4.0, hand.fade(0.4))
    guess = chart.outline(geyser, ahead, day.now())
    pen.fill(guess, color.fade(0.22))
    pen.dots(guess, 1.6, 3.5, color)
    pen.stroke(chart.bars(geyser, day.holds, 0), 4.0, hand)
  }

  if whole.now() > day.now() { chart.mark(whole.now(), faded) }
  if not day.is_over() { chart.mark(day.now(), cream) }
}

fn Chart.mark(self, tick: Int, color: Color) {
  @pen.line((@x(tick), 3.0), (@x(tick), bottom), 2.0, color)
}

fn Chart.draw_visits(self, plan: Plan, film: [Frame]) {
  for tour in plan.tours {
    standing = standing_of(tour, film)
    tint = match standing {
      :granted => gold.fade(0.24)
      :missed => cream.fade(0.05)
      :expected | :watching => cream.fade(0.14)
    }

    (from, to) = (@x(tour.arrives), @x(tour.leaves))
    @pen.box(from, 2.0, to - from, bottom - 2.0, tint, radius: 5.0)
  }

  // Where two visits overlap, the later one's sign goes at the foot.
  for index, tour in plan.tours {
    overlaps = index > 0 and tour.arrives < plan.tours[index - 1].leaves
    (x, y) = (@x((tour.arrives + tour.leaves) / 2), if overlaps { bottom - 11.0 } else { 13.0 })
    if tour.is_granted(film) {
      draw_star(@pen, x, y, 9.0, gold)
    } else {
      @pen.at(x, y, () => draw_sign(@pen, tour.wish), scale: 0.5)
    }
  }
}

fn Chart.draw_hours(self, plan: Plan) {
  @pen.line((left, middle), (@x(@length), middle), 1.0, cream.fade(0.3))
  hours_apart = if @pen.width < 560.0 { 2 } else { 1 }
  for tick in 0..@length by hours_apart * 60 * ticks_per_minute {
    @pen.write(plan.clock(tick).replace(":00", ""), @x(tick), bottom + 9.0, 11.0, cream.fade(0.7))
  }
}

// The shape of a geyser's plumes in some frames, of which the first is at the tick `first`.
fn Chart.outline(self, geyser: Geyser, frames: [Frame], first: Int) -> Path2D {
  path = Path2D()
  for i, frame in frames {
    if frame.of(geyser) <= 0 { continue }
    x = @x(first + i)
    if i == 0 or frames[i - 1].of(geyser) <= 0 { path.move_to(x, middle) }
    path.line_to(x, y_of(geyser, F64(frame.of(geyser)) * pixels_per_meter))
    if i == frames.size - 1 or frames[i + 1].of(geyser) <= 0 { path.line_to(x, middle) }
  }

  path
}

// A bar along the line for each hold, on the side of the geyser that was held.
fn Chart.bars(self, geyser: Geyser, holds: [Geyser?], first: Int) -> Path2D {
  bars = Path2D()
  y = y_of(geyser, 3.0)
  for i, held in holds {
    if held != geyser { continue }
    if i == 0 or holds[i - 1] != held { bars.move_to(@x(first + i), y) }
    if i == holds.size - 1 or holds[i + 1] != held { bars.line_to(@x(first + i + 1), y) }
  }

  bars
}
