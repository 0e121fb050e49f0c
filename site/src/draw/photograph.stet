// The picture side of a postcard, repainted from the day's record.
import browser
import ../rules/day { Day }
import ../rules/geyser { Geyser }
import ../rules/week { Plan }
import ./color { cream, ink, rgb }
import ./park { draw_park }
import ./pen { Pen, through }
import ./shot { Shot }
import ./stage { Bounds, frame, meter, vent_x, vent_y }

const border = 22.0
const caption_height = 78.0

pub fn draw_postcard(pen: Pen, plan: Plan, day: Day, ticks: [Int]) {
  pen.box(0.0, 0.0, pen.width, pen.height, cream)
  width = (pen.width - border) / F64(max(ticks.size, 1)) - border
  pane = Pen { ..pen, width, height: pen.height - border - caption_height }
  for i, tick in ticks {
    shot = Shot.recorded(plan, day, tick)
    pen.at(border + F64(i) * (width + border), border, () => draw_photograph(pane, shot))
  }

  y = pen.height - caption_height / 2.0
  pen.context.font = "italic 700 40px Georgia, 'DejaVu Serif', serif"
  pen.context.text_align = :center
  pen.context.fill_style = rgb(0xa23b2e).css()
  pen.context.fill_text("Greetings from Kettle Basin", pen.width / 2.0, y, pen.width - 2.0 * border)
}

fn draw_photograph(pen: Pen, shot: Shot) {
  edges = through([(0.0, 0.0), (pen.width, 0.0), (pen.width, pen.height), (0.0, pen.height)])
  pen.inside(edges, () => {
    frame(pen, viewfinder(shot), bounds => draw_park(pen, bounds, shot))
    pen.box(12.0, 12.0, 150.0, 42.0, ink.fade(0.55), radius: 8.0)
    pen.write(shot.plan.clock(shot.frame_number()), 87.0, 34.0, 26.0, cream)
  })
}

// It takes in the boardwalk and the whole of each plume.
fn viewfinder(shot: Shot) -> Bounds {
  var view = Bounds { left: -125.0, right: 125.0, top: -375.0, bottom: 0.0 }
  for geyser in Geyser.all {
    meters = shot.meters(geyser, shot.frame_number())
    if meters == 0 { continue }
    view.left = min(view.left, vent_x(geyser) - 75.0)
    view.right = max(view.right, vent_x(geyser) + 75.0)
    view.top = min(view.top, vent_y - F64(meters) * meter - 45.0)
  }

  view
}
