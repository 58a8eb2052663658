// The measurements of the week's drawing.
import ./frame { Frame }

pub const width = 1000.0
pub const height = 640.0

// The drawing keeps its shape, and is centered in its element.
pub fn scale(event: PointerEvent) -> F64 { min(event.width / width, event.height / height) }

pub fn x_of(event: PointerEvent) -> F64 {
  width / 2.0 + (event.x - event.width / 2.0) / scale(event)
}

pub const house = Frame {
  left: 136.0,
  width: 756.0,
  eaves: 236.0,
  pitch: 46.0,
  floor: 452.0,
  slice_thickness: 0.32,
}
