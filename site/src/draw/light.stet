// How the hour of the day colors the sky and everything under it.
import ./color { Color, progress, ramp, rgb }

pub data Light { hour: F64, zenith: Color, horizon: Color, cast: Color, darkness: F64 }

const zeniths: List<(F64, Color)> = [
  (6.5, rgb(0x5a77b0)),
  (9.0, rgb(0x3f8fc4)),
  (16.0, rgb(0x3884c2)),
  (18.5, rgb(0x56599f)),
  (20.0, rgb(0x262659)),
  (21.5, rgb(0x0d1233)),
]

const horizons: List<(F64, Color)> = [
  (6.5, rgb(0xffbf94)),
  (9.0, rgb(0xf6e7c1)),
  (12.0, rgb(0xc4e6e6)),
  (16.0, rgb(0xf5e2b0)),
  (18.5, rgb(0xff9d63)),
  (20.0, rgb(0xa8527a)),
  (21.5, rgb(0x27396b)),
]

// The tint that falls on the land, whose alpha is its strength.
const casts: List<(F64, Color)> = [
  (6.5, rgb(0xc9707a).fade(0.25)),
  (9.0, rgb(0xffd9a0).fade(0.0)),
  (16.0, rgb(0xffb066).fade(0.04)),
  (18.5, rgb(0xb04f5a).fade(0.3)),
  (20.0, rgb(0x2c2557).fade(0.52)),
  (21.5, rgb(0x141c45).fade(0.66)),
]

pub fn light_at(hour: F64) -> Light {
  Light {
    hour,
    zenith: ramp(zeniths, hour),
    horizon: ramp(horizons, hour),
    cast: ramp(casts, hour),
    darkness: progress(19.0, 21.0, hour),
  }
}

// A color as it looks in this light. Things that glow take less than the full `share` of it.
pub fn Light.on(self, color: Color, share: F64 = 1.0) -> Color {
  color.mix(Color { ..@cast, alpha: color.alpha }, @cast.alpha * share)
}
