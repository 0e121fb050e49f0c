// Where things are. The origin is on the ground midway between the vents, and y runs downward.
import ../rules/geyser { Geyser }
import ./pen { Pen }

pub const sky_top = -440.0
pub const road_y = -85.0
pub const vent_y = -34.0
pub const boardwalk_y = -16.0
pub const rock_bottom = 320.0

// The length of one meter of plume.
pub const meter = 7.4

// The part of the scene that a canvas shows.
pub data Bounds { left: F64, right: F64, top: F64, bottom: F64 }

pub fn Bounds.width(self) -> F64 { @right - @left }

pub fn vent_x(geyser: Geyser) -> F64 {
  if geyser == :heron { -205.0 } else { 205.0 }
}

// Shows at least `wanted`, and any room to spare goes to the sides or the sky.
pub fn frame(pen: Pen, wanted: Bounds, draw: fn(Bounds)) {
  (width, height) = (pen.width, pen.height)
  scale = max(min(width / wanted.width(), height / (wanted.bottom - wanted.top)), 0.01)
  middle = (wanted.left + wanted.right) / 2.0
  bounds = Bounds {
    left: middle - width / scale / 2.0,
    right: middle + width / scale / 2.0,
    top: wanted.bottom - height / scale,
    bottom: wanted.bottom,
  }

  pen.at(-bounds.left * scale, -bounds.top * scale, () => draw(bounds), scale: scale)
}
