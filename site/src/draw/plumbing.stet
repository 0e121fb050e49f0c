// The caves and the passages between them. Each level, color and moving dot comes from the basin.
import browser
import math { tau }
import ../rules/basin { Basin, kettle_capacity }
import ../rules/chamber { Chamber }
import ../rules/geyser { Geyser }
import ../rules/water { Water, degree }
import ./color { Color, between, cream, ink, progress, ramp, rgb, white }
import ./pen { Pen, below, scatter, through }
import ./stage { vent_x, vent_y }

data Cave { x: F64, y: F64, radius_x: F64, radius_y: F64 }

const kettle = Cave { x: 0.0, y: 246.0, radius_x: 142.0, radius_y: 46.0 }

fn cave_of(geyser: Geyser) -> Cave {
  match geyser {
    :heron => Cave { x: vent_x(geyser), y: 134.0, radius_x: 104.0, radius_y: 60.0 }
    :wren => Cave { x: vent_x(geyser), y: 124.0, radius_x: 86.0, radius_y: 50.0 }
  }
}

const wall = rgb(0x2a1826)
const hollow = rgb(0x1b1424)
const strain = rgb(0xffb23e)

const water_colors: List<(F64, Color)> = [
  (80.0, rgb(0x2c62b0)),
  (100.0, rgb(0x2f93c4)),
  (109.0, rgb(0x46c9c3)),
  (116.0, rgb(0xa9ecd0)),
  (126.0, rgb(0xfff0b3)),
]

fn color_of(water: Water) -> Color { ramp(water_colors, F64(water.temperature) / F64(degree)) }

pub fn draw_plumbing(pen: Pen, basin: Basin, seconds: F64) {
  for geyser in Geyser.all { draw_strain(pen, basin.chambers.of(geyser), seconds) }
  draw_passages(pen, basin)
  for geyser in Geyser.all { draw_throat(pen, basin.chambers.of(geyser), seconds) }
  draw_cave(pen, kettle, basin.kettle, kettle_capacity, 0.0, seconds)
  draw_name(pen, kettle, "The Kettle", basin.kettle)
  for geyser in Geyser.all {
    chamber = basin.chambers.of(geyser)
    steam = progress(0.0, 20_000.0, F64(chamber.steam))
    draw_cave(pen, cave_of(geyser), chamber.water, geyser.capacity, steam, seconds)
    draw_name(pen, cave_of(geyser), geyser.title, chamber.water)
  }
}

// A chamber's pressure, where 1 is what it takes to erupt.
pub fn load(chamber: Chamber) -> F64 {
  F64(chamber.pressure()) / F64(chamber.geyser.bursting_pressure)
}

// The rock round a chamber glows as its pressure nears and passes the bursting point.
fn draw_strain(pen: Pen, chamber: Chamber, seconds: F64) {
  cave = cave_of(chamber.geyser)
  heat = progress(0.7, 1.4, load(chamber))
  throb = if chamber.is_ready() { 0.85 + 0.15 * (seconds * 9.0).sin() } else { 0.85 }
  pen.glow(cave.x, cave.y, cave.radius_x * 1.6, strain.fade(heat * throb * 1.3))
}

fn draw_passages(pen: Pen, basin: Basin) {
  ledger = basin.ledger
  spring = Path2D("M-1400 280 C-900 250 -700 290 -520 262 S-300 282 -130 256")
  creek = Path2D("M125 232 C260 226 330 280 520 258 S900 290 1400 270")
  draw_passage(pen, spring, 11.0, water_colors[0].1, F64(ledger.entered) * 0.14)
  draw_passage(pen, creek, 7.0, color_of(basin.kettle), F64(ledger.spilled) * 0.14)
  pen.write("Spring →", -195.0, 287.0, 15.0, cream.fade(0.8))
  pen.write("Creek →", 195.0, 259.0, 15.0, cream.fade(0.8))

  to_heron = Path2D("M-85 225 C-100 195 -170 225 -185 180")
  to_wren = Path2D("M85 225 C100 180 170 215 190 160")
  draw_passage(pen, to_heron, 13.0, color_of(basin.kettle), F64(ledger.risen.heron) * 0.25)
  draw_passage(pen, to_wren, 13.0, color_of(basin.kettle), F64(ledger.risen.wren) * 0.25)

  crack = Path2D("M-115 140 L-72 126 L-44 142 L-8 122 L26 138 L62 120 L92 132 L130 126")
  pushed = ledger.pushed.heron - ledger.pushed.wren
  draw_passage(pen, crack, 6.0, water_colors[2].1, F64(pushed) * 2.2)
}

fn draw_passage(pen: Pen, path: Path2D, width: F64, color: Color, traveled: F64) {
  pen.stroke(path, width + 7.0, wall)
  pen.stroke(path, width, color)
  pen.dots(path, 4.0, 22.0, white.fade(0.85), traveled: traveled)
}

// Pressure lifts a column of water up the throat, and at the bursting point it reaches the vent.
fn draw_throat(pen: Pen, chamber: Chamber, seconds: F64) {
  cave = cave_of(chamber.geyser)
  foot = cave.y - cave.radius_y + 8.0
  throat = Path2D("M{cave.x} {foot} c-16 -26 14 -44 0 {-foot} V{vent_y + 8.0}")
  pen.stroke(throat, 16.0, wall)
  pen.stroke(throat, 10.0, hollow)
  lift = progress(0.45, 1.0, load(chamber))
  level = if chamber.is_erupting() { vent_y } else { between(foot, vent_y, lift) }
  pen.inside(below(cave.x - 30.0, cave.x + 30.0, foot + 10.0, _ => level), () => {
    pen.stroke(throat, 10.0, color_of(chamber.water))
    if chamber.is_erupting() {
      pen.dots(throat, 6.0, 14.0, white, traveled: seconds * 220.0)
    }
  })
}

fn draw_cave(pen: Pen, cave: Cave, water: Water, capacity: Int, steam: F64, seconds: F64) {
  outline = outline_of(cave)
  floor = cave.y + cave.radius_y * 1.1
  level = floor - cave.radius_y * 1.8 * F64(water.barrels) / F64(capacity)
  (left, right) = (cave.x - cave.radius_x * 1.1, cave.x + cave.radius_x * 1.1)
  pen.stroke(outline, 8.0, wall)
  pen.fill(outline, hollow.mix(cream, steam * 0.9))
  pen.inside(outline, () => {
    chop = 0.8 + 3.5 * steam
    surface =
      below(left, right, floor, x => level + chop * (x / 9.0 + seconds * 5.0).sin(), step: 6.0)
    pen.fill(surface, color_of(water))
    pen.wash(left, level + 6.0, right - left, floor - level, ink.fade(0.0), ink.fade(0.22))
    draw_bubbles(pen, cave, level, 5 + (steam * 45.0).to_int_clamped(0, 45), seconds)
  })
}

fn draw_bubbles(pen: Pen, cave: Cave, level: F64, count: Int, seconds: F64) {
  floor = cave.y + cave.radius_y
  for i in 0..count {
    risen = (seconds * (0.3 + 0.5 * scatter(i, 4)) + scatter(i, 5)).floor_mod(1.0)
    x = cave.x + (scatter(i, 6) * 2.0 - 1.0) * cave.radius_x * 0.9 + 3.0 * (risen * 9.0).sin()
    pen.disc(x, floor + (level - floor) * risen, 1.0 + 3.2 * risen, white.fade(0.45))
  }
}

fn outline_of(cave: Cave) -> Path2D {
  outline = through(List.filled_by(48, i => {
    angle = F64(i) / 48.0 * tau
    bulge = 1.0 + 0.05 * (angle * 3.0 + cave.x).sin() + 0.03 * (angle * 7.0 + cave.y).sin()
    (cave.x + cave.radius_x * bulge * angle.cos(), cave.y + cave.radius_y * bulge * angle.sin())
  }))

  outline.close_path()
  outline
}

fn draw_name(pen: Pen, cave: Cave, name: Str, water: Water) {
  y = cave.y + cave.radius_y * 0.42
  half = 34.0 + 4.6 * F64(name.size)
  pen.box(cave.x - half, y - 12.0, half * 2.0, 24.0, ink.fade(0.72), radius: 12.0)
  pen.write("{name} {water.temperature / degree}°", cave.x, y + 1.0, 15.0, cream)
}
