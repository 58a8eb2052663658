// The measurements of the week's drawing.
import ./frame { Frame }

pub const width = 1000.0
pub const height = 640.0

pub const house = Frame {
  left: 136.0,
  width: 756.0,
  eaves: 236.0,
  pitch: 46.0,
  floor: 452.0,
  slice_thickness: 0.32,
}
