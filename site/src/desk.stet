// What's on the drafting desk: the year, and the part of it that's being looked at.
import ./rules/calendar { Hour, WeekIndex, weeks_per_year }
import ./rules/revision { Revision }
import ./rules/tally { Unit }
import ./town/errands { Errand }

// The page opens in October, when there's most to see.
const opening_week = 40

// An errand that's being dragged, and where it and the pointer were when it was picked up.
type Drag { errand: Errand, hour: Hour, pointer_id: Int, pointer_x: F64 }

pub var year = List.filled_by(weeks_per_year, index => Revision(index))
pub var week_index: WeekIndex = opening_week
pub var unit = Unit.bread
var drag: Drag? = none

pub live revision = @year[@week_index]
pub live week = @revision.redrawn
pub live roof = @week.roof(:brandl)

pub fn turn_to(index: Int) {
  cancel_drag()
  @week_index = index.clamp(0, weeks_per_year - 1)
}

pub fn move(errand: Errand, hour: Int) { @year[@week_index].move(errand, hour) }

pub fn put_back() { @year[@week_index] = Revision(@week_index) }

pub fn pick_up(errand: Errand, pointer_id: Int, pointer_x: F64) {
  @drag = Drag { errand, hour: @revision.hour(errand), pointer_id, pointer_x }
}

pub fn drag_to(pointer_id: Int, pointer_x: F64, pixels_per_hour: F64) {
  held = @drag else return
  if held.pointer_id != pointer_id { return }
  hour = F64(held.hour) + (pointer_x - held.pointer_x) / pixels_per_hour
  move(held.errand, hour.round().to_int_clamped())
}

pub fn let_go(pointer_id: Int) {
  if @drag?.pointer_id == pointer_id { @drag = none }
}

pub fn cancel_drag() {
  held = @drag.take() else return
  move(held.errand, held.hour)
}
