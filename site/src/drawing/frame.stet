// Where a week lies on the sheet. Time runs from the left wall to the right one.
import ../rules/calendar { Hour, hours_per_week }

// Browsers draw badly at the heights that a roof of banknotes reaches, so paths stop here.
const out_of_sight = 2000.0

pub data Frame {
  left: F64,
  width: F64,
  eaves: F64,
  // How far the ridge stands above the eaves.
  pitch: F64,
  floor: F64,
  slice_thickness: F64,
}

pub fn Frame.right(self) -> F64 { @left + @width }

pub fn Frame.middle(self) -> F64 { @left + @width / 2.0 }

pub fn Frame.hour_width(self) -> F64 { @width / F64(hours_per_week) }

pub fn Frame.x(self, hour: Int) -> F64 { @left + F64(hour) * @hour_width() }

pub fn Frame.hour_at(self, x: F64) -> Hour? {
  ((x - @left) / @hour_width()).floor().to_int(0, hours_per_week - 1)
}

// The underside of the roof.
pub fn Frame.rafter(self, hour: Int) -> F64 {
  from_ridge = (2.0 * F64(hour) / F64(hours_per_week) - 1.0).abs()
  @eaves - @pitch * (1.0 - from_ridge)
}

pub fn Frame.awning_top(self) -> F64 { @eaves + (@floor - @eaves) * 0.26 }

// A point of a path, at a height above the rafters.
pub fn Frame.above(self, hour: Int, height: F64) -> Text {
  point(@x(hour), @rafter(hour) - min(height, out_of_sight))
}

pub fn Frame.gable(self, height: F64 = 0.0) -> Text {
  "M" + [0, hours_per_week / 2, hours_per_week].map(hour => @above(hour, height)).join("L")
}

pub fn Frame.walls(self) -> Text { "M{point(@left, @eaves)}V{@floor}H{@right()}V{@eaves}" }

pub fn Frame.room(self) -> Text { "{@gable()}V{@floor}H{@left}Z" }

pub fn point(x: F64, y: F64) -> Text { "{x.to_fixed(1)} {y.to_fixed(1)}" }
