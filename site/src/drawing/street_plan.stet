// Where things stand in the street. The first half of the year is on the far side, the second half
// is on the near side, and the neighbors are between them.
import ../rules/calendar { WeekIndex }
import ../town/households { Household }
import ./frame { Frame }

pub const width = 1000.0
pub const height = 640.0
pub const far_curb = 140.0
pub const near_curb = 580.0

const houses_per_side = 26

pub fn is_on_far_side(week: WeekIndex) -> Bool { week < houses_per_side }

pub fn house(week: WeekIndex) -> Frame {
  floor = if is_on_far_side(week) { far_curb } else { near_curb }
  left = 22.0 + 37.0 * F64(week % houses_per_side)
  Frame { left, width: 32.0, eaves: floor - 44.0, pitch: 8.0, floor, slice_thickness: 0.055 }
}

pub fn cottage(neighbor: Household) -> Frame {
  left = 40.0 + 190.0 * F64(neighbor.place())
  Frame { left, width: 72.0, eaves: 318.0, pitch: 8.0, floor: 358.0, slice_thickness: 0.055 }
}
