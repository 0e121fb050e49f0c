// Colors that can be blended, for the changing light and the warming water.

pub data Color { red: F64, green: F64, blue: F64, alpha: F64 = 1.0 }

pub const white = rgb(0xffffff)
pub const cream = rgb(0xfbf1dc)
pub const ink = rgb(0x2b2130)

pub fn rgb(code: Int) -> Color {
  Color { red: F64(code / 65536), green: F64(code / 256 % 256), blue: F64(code % 256) }
}

pub fn Color.mix(self, other: Color, share: F64) -> Color {
  Color {
    red: between(@red, other.red, share),
    green: between(@green, other.green, share),
    blue: between(@blue, other.blue, share),
    alpha: between(@alpha, other.alpha, share),
  }
}

pub fn Color.fade(self, opacity: F64) -> Color {
  Color { ..self, alpha: @alpha * opacity.clamp(0.0, 1.0) }
}

pub fn Color.css(self) -> Text {
  "rgb({@red.round()} {@green.round()} {@blue.round()} / {(@alpha * 200.0).round() / 200.0})"
}

// The color at a place along a row of stops, which are in order.
pub fn ramp(stops: [(F64, Color)], place: F64) -> Color {
  var color = stops[0].1
  for i in 1..stops.size {
    color = color.mix(stops[i].1, progress(stops[i - 1].0, stops[i].0, place))
  }

  color
}

pub fn between(from: F64, to: F64, share: F64) -> F64 { from + (to - from) * share.clamp(0.0, 1.0) }

// How far a value has come along a span, from 0 to 1.
pub fn progress(from: F64, to: F64, value: F64) -> F64 {
  ((value - from) / (to - from)).clamp(0.0, 1.0)
}

expect rgb(0x102030).mix(white, 0.0).fade(0.5).css() == "rgb(16 32 48 / 0.5)"
expect ramp([(0.0, rgb(0)), (10.0, rgb(200)), (20.0, rgb(100))], 15.0) == rgb(150)
