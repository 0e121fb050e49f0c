// The tours. A party stands on the boardwalk for just the frames that it's credited with.
import browser
import ../rules/geyser { Geyser }
import ../rules/tour { Tour }
import ./color { Color, between, cream, ink, progress, rgb, white }
import ./light { Light }
import ./pen { Pen, scatter }
import ./shot { Shot }
import ./stage { boardwalk_y, road_y }

const coats = [0xd9483b, 0x2f7fb5, 0xf2b134, 0x3f8f5f, 0x8a4f9e, 0xee7f4b, 0x27566b]
const skins = [0xf3cfae, 0xd9a273, 0xa86c45, 0x6b432d]

// The ticks that a bus takes to drive in or out, and that a party takes to spread out.
const drive = 40.0
const stroll = 8.0

// A visitor is this high with a hat on, and the tallest is a fifth higher.
const person_height = 37.5
const tallest_scale = 1.2
const back_row = 8.0
const highest_hop = 6.0

// How far a bus's wheels come down over the road.
const wheel_drop = 2.0

// There's open ground between any bus, parked or passing, and the highest that any head can be.
expect road_y + wheel_drop + 8.0
  <= boardwalk_y - back_row - highest_hop - person_height * tallest_scale

// Parties take the two halves of the boardwalk in turn, since two may be here at once.
pub fn party_x(index: Int) -> F64 {
  if index % 2 == 0 { -60.0 } else { 60.0 }
}

// A bus parks past the end of its party's half, so that it isn't over their heads.
fn parking_x(index: Int) -> F64 { party_x(index).sign() * 155.0 }

pub fn draw_bus(pen: Pen, shot: Shot, light: Light, index: Int, tour: Tour) {
  coming = 1.0 - progress(F64(tour.arrives) - drive, F64(tour.arrives), shot.tick)
  going = progress(F64(tour.leaves), F64(tour.leaves) + drive, shot.tick)
  if coming >= 1.0 or going >= 1.0 { return }
  paint = light.on(rgb(if index % 2 == 0 { 0xf2b134 } else { 0xd9483b }))
  pen.at(parking_x(index) + 1100.0 * (going * going - coming * coming), road_y, () => {
    pen.glow(48.0, -8.0, 26.0, rgb(0xffe9a8).fade(0.7 * light.darkness))
    pen.fill(Path2D("M-36-4 v-18 q0-5 6-5 h48 q5 0 6 5 l2 7 h8 q3 0 3 4 v7z"), paint)
    pen.box(-36.0, -12.0, 62.0, 2.0, ink.fade(0.5))
    for pane in 0..5 {
      pen.box(
        F64(pane) * 11.0 - 31.0,
        -23.0,
        8.0,
        8.0,
        rgb(0xcfe9ef).mix(rgb(0xffe9a8), light.darkness),
        radius: 1.5,
      )
    }

    for x in [-22.0, 25.0] { pen.disc(x, wheel_drop - 5.0, 5.0, ink) }
  }, scale: 0.75)
}

pub fn draw_party(pen: Pen, shot: Shot, light: Light, index: Int, tour: Tour) {
  if not tour.is_present(shot.frame_number()) { return }
  arrives = F64(tour.arrives)
  spread = min(
    progress(arrives - 1.0, arrives + stroll, shot.tick),
    progress(F64(tour.leaves), F64(tour.leaves) - stroll, shot.tick),
  )
  is_playing = Geyser.all.any(geyser => shot.meters(geyser, shot.frame_number()) > 0)
  is_cheering = is_playing and shot.has_granted(tour)

  // Those with odd numbers stand behind, and so are drawn first.
  for row in [1, 0] {
    for i in row..tour.people by 2 {
      who = tour.name.size * 31 + i
      x = party_x(index) * between(0.3, 1.0, spread)
        + (F64(i) - F64(tour.people - 1) / 2.0) * 10.5 * spread
      hop = if is_cheering {
        highest_hop * (shot.seconds * 7.0 + F64(who)).sin().abs()
      } else {
        0.0
      }

      pen.at(
        x,
        boardwalk_y - F64(row) * back_row - hop,
        () => {
          draw_person(pen, light, who, is_cheering)
          if is_playing and scatter(who, shot.frame_number() / 2) > 0.95 {
            pen.glow(0.0, -28.0, 16.0, white)
          }
        },
        scale: between(0.85, tallest_scale, scatter(who, 41)),
      )
    }
  }
}

fn draw_person(pen: Pen, light: Light, who: Int, is_cheering: Bool) {
  coat = light.on(pick(coats, who, 42), share: 0.6)
  hands_y = if is_cheering { -33.0 } else { -13.0 }
  pen.stroke(Path2D("M-2.4 0 v-12 M2.4 0 v-12"), 3.4, light.on(rgb(0x3a3350)))
  pen.stroke(Path2D("M-4-22 L-8.5 {hands_y} M4-22 L8.5 {hands_y}"), 3.0, coat)
  pen.box(-5.5, -25.0, 11.0, 15.0, coat, radius: 4.0)
  pen.disc(0.0, -29.5, 4.8, light.on(pick(skins, who, 43), share: 0.5))
  headwear = if who % 3 == 0 {
    "M-8-31.5 h16 l-4-2 l-1-4 h-6 l-1 4z"
  } else {
    "M-5-30 a5 5.4 0 0 1 10 0 q-5-3-10 0"
  }

  pen.fill(Path2D(headwear), light.on(if who % 3 == 0 { cream } else { ink }))
  if light.darkness > 0.0 and who % 2 == 0 {
    pen.glow(9.0, hands_y + 2.0, 20.0, rgb(0xffc857).fade(0.6 * light.darkness))
    pen.disc(9.0, hands_y + 2.0, 2.6, rgb(0xfff0b3).fade(light.darkness))
  }
}

fn pick(codes: [Int], who: Int, salt: Int) -> Color {
  rgb(codes[(scatter(who, salt) * F64(codes.size)).to_int_clamped(0, codes.size - 1)])
}
