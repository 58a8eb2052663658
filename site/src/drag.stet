// Dragging a tag or an awning along the week. One pointer does that at a time.
import ./desk
import ./interruptions { make_way_for }
import ./rules/calendar { Hour }
import ./rules/gift { Pair }
import ./town/errands { Errand }

pub type Piece = tag(Errand) | awning(Pair)

// What's being dragged, and where it and the pointer were when it was picked up.
type Drag { piece: Piece, hour: Hour, pointer_id: Int, pointer_x: F64 }

var current: Drag? = none

fn is_held_by_another(pointer_id: Int) -> Bool {
  @current is some(held) and held.pointer_id != pointer_id
}

// Returns none if the piece can't be moved.
fn hour_of(piece: Piece) -> Hour? {
  match piece {
    :tag(errand) => if desk.revision.can_move(errand) { desk.revision.hour(errand) } else { none }
    :awning(pair) => (try desk.week.offer(pair)).brought
  }
}

fn slide(piece: Piece, hour: Int) {
  match piece {
    :tag(errand) => desk.move(errand, hour)
    :awning(pair) => desk.bring(pair, hour)
  }
}

pub fn pick_up(piece: Piece, pointer_id: Int, pointer_x: F64) {
  make_way_for(:picking_up)
  if is_held_by_another(pointer_id) { return }
  hour = hour_of(piece) else return
  @current = Drag { piece, hour, pointer_id, pointer_x }
}

pub fn follow(pointer_id: Int, pointer_x: F64, pixels_per_hour: F64) {
  held = @current else return
  if held.pointer_id != pointer_id { return }
  hour = F64(held.hour) + (pointer_x - held.pointer_x) / pixels_per_hour
  slide(held.piece, hour.round().to_int_clamped())
}

pub fn let_go(pointer_id: Int) {
  if @current?.pointer_id == pointer_id { @current = none }
}

pub fn lose_pointer(pointer_id: Int) {
  if @current?.pointer_id == pointer_id { abandon() }
}

// Slides the piece back to where it was picked up.
pub fn abandon() {
  held = @current.take() else return
  slide(held.piece, held.hour)
}
