// The few kinds of mark that every picture here is made from.
import browser
import math { tau }
import ./color { Color }
import ./lettering { Lettering }

pub type Point = (F64, F64)

pub data Pen { context: CanvasRenderingContext2D, width: F64, height: F64 }

pub fn Pen.new(context: CanvasRenderingContext2D, width: F64, height: F64) -> Pen {
  context.line_cap = :round
  context.line_join = :round
  context.text_baseline = :middle
  Pen { context, width, height }
}

// A pen that measures in CSS pixels, on a canvas that has been made as sharp as the screen.
pub fn pen_for(canvas: HTMLCanvasElement) -> Pen? {
  ratio = min(window.device_pixel_ratio, 2.0)
  width = (F64(canvas.client_width) * ratio).round().to_int_clamped(1, 8192)
  height = (F64(canvas.client_height) * ratio).round().to_int_clamped(1, 8192)
  if canvas.width != width { canvas.width = width }
  if canvas.height != height { canvas.height = height }
  context = try canvas.get_context("2d")
  context.set_transform(ratio, 0, 0, ratio, 0, 0)
  Pen(context, F64(canvas.client_width), F64(canvas.client_height))
}

// Draws with the origin moved to a point, and everything scaled about it.
pub fn Pen.at(self, x: F64, y: F64, draw: fn(), scale: F64 = 1.0) {
  @context.save()
  @context.translate(x, y)
  @context.scale(scale, scale)
  draw()
  @context.restore()
}

// Draws only inside an outline.
pub fn Pen.inside(self, outline: Path2D, draw: fn()) {
  @context.save()
  @context.clip(outline, :nonzero)
  draw()
  @context.restore()
}

pub fn Pen.box(self, x: F64, y: F64, width: F64, height: F64, color: Color, radius: F64 = 0.0) {
  @context.fill_style = color.css()
  @context.begin_path()
  @context.round_rect(x, y, width, height, radius)
  @context.fill()
}

pub fn Pen.oval(self, x: F64, y: F64, radius_x: F64, radius_y: F64, color: Color) {
  @context.fill_style = color.css()
  @context.begin_path()
  @context.ellipse(x, y, max(radius_x, 0.0), max(radius_y, 0.0), 0, 0, tau)
  @context.fill()
}

pub fn Pen.disc(self, x: F64, y: F64, radius: F64, color: Color) {
  @oval(x, y, radius, radius, color)
}

// A disc that fades to nothing at its edge.
pub fn Pen.glow(self, x: F64, y: F64, radius: F64, color: Color) {
  light = @context.create_radial_gradient(x, y, 0, x, y, radius)
  light.add_color_stop(0, color.css())
  light.add_color_stop(1, color.fade(0.0).css())
  @context.fill_style = light
  @context.fill_rect(x - radius, y - radius, 2.0 * radius, 2.0 * radius)
}

// A box that shades from one color at its top to another at its bottom.
pub fn Pen.wash(self, x: F64, y: F64, width: F64, height: F64, top: Color, bottom: Color) {
  shades = @context.create_linear_gradient(0, y, 0, y + height)
  shades.add_color_stop(0, top.css())
  shades.add_color_stop(1, bottom.css())
  @context.fill_style = shades
  @context.fill_rect(x, y, width, height)
}

pub fn Pen.fill(self, outline: Path2D, color: Color) {
  @context.fill_style = color.css()
  @context.fill(outline, :nonzero)
}

pub fn Pen.stroke(self, path: Path2D, width: F64, color: Color) {
  @context.stroke_style = color.css()
  @context.line_width = width
  @context.stroke(path)
}

// A stroke that can't be seen at one x, and is solid from another.
pub fn Pen.stroke_emerging(self, path: Path2D, width: F64, color: Color, from_x: F64, to_x: F64) {
  shades = @context.create_linear_gradient(from_x, 0, to_x, 0)
  shades.add_color_stop(0, color.fade(0.0).css())
  shades.add_color_stop(1, color.css())
  @context.stroke_style = shades
  @context.line_width = width
  @context.stroke(path)
}

pub fn Pen.line(self, from: Point, to: Point, width: F64, color: Color) {
  @stroke(through([from, to]), width, color)
}

// Dots along a path, which have been carried `traveled` toward its end.
pub fn Pen.dots(self, path: Path2D, width: F64, gap: F64, color: Color, traveled: F64 = 0.0) {
  @context.set_line_dash([0.1, gap - 0.1])
  @context.line_dash_offset = (-traveled).floor_mod(gap)
  @stroke(path, width, color)
  @context.set_line_dash(List<F64>())
}

// The words are centered on y.
pub fn Pen.write(
  self,
  words: Str,
  x: F64,
  y: F64,
  size: F64,
  color: Color,
  align: CanvasTextAlign = :center,
) {
  @context.font = "600 {size}px system-ui, sans-serif"
  @context.text_align = align
  @context.fill_style = color.css()
  Lettering.write(@context, words, x, y)
}

pub fn through(points: [Point]) -> Path2D {
  path = Path2D()
  for (x, y) in points { path.line_to(x, y) }
  path
}

// The outline of everything from a skyline down to `floor`.
pub fn below(
  left: F64,
  right: F64,
  floor: F64,
  skyline: fn(F64) -> F64,
  step: F64 = 20.0,
) -> Path2D {
  path = Path2D()
  var x = (left / step).floor() * step
  path.move_to(x, floor)
  while x < right + step {
    path.line_to(x, skyline(x))
    x += step
  }

  path.line_to(x, floor)
  path
}

// A number from 0 to 1 that looks random, and is always the same for the same two numbers. With it
// a picture needs no memory, so a postcard can repaint any moment of the day.
pub fn scatter(index: Int, salt: Int) -> F64 {
  ((F64(index) * 12.9898 + F64(salt) * 78.233).sin() * 43758.5453).floor_mod(1.0)
}
