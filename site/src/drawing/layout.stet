// The measurements of the week's drawing. On a phone it loses its margins and the house is
// narrower, so that the whole week still fits at a size that can be read and touched.
import ../shapes { Shape }
import ./frame { Frame }

pub const height = 640.0

var is_narrow = Window.matches_media(Shape.phone.query)

pub live has_margins = not @is_narrow
pub live width = if @is_narrow { 520.0 } else { 1000.0 }

pub live house = Frame {
  left: if @is_narrow { 8.0 } else { 136.0 },
  width: if @is_narrow { 504.0 } else { 756.0 },
  eaves: 236.0,
  pitch: 46.0,
  floor: 452.0,
  slice_thickness: 0.32,
}

task follow_window {
  loop {
    await Window.wait_for(["resize"])
    @is_narrow = Window.matches_media(Shape.phone.query)
  }
}

// The drawing keeps its shape, and is centered in its element.
pub fn scale(event: PointerEvent) -> F64 { min(event.width / @width, event.height / height) }

pub fn x_of(event: PointerEvent) -> F64 {
  @width / 2.0 + (event.x - event.width / 2.0) / scale(event)
}
