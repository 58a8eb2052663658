// How amounts are written.
import ../rules/calendar { Hour, hours_per_week }
import ../rules/purse { slices_per_loaf }
import ../rules/tally { Unit }

// A slice is a tenth of a loaf, so one decimal place is exact.
pub fn number(amount: Int, unit: Unit) -> Text {
  require amount >= 0

  match unit {
    :bread => "{(amount / slices_per_loaf).with_commas()}.{amount % slices_per_loaf}"
    :banknotes => amount.with_commas()
  }
}

pub table noun(unit: Unit) -> Str {
  :bread     => "loaves"
  :banknotes => "drells"
}

pub fn with_unit(amount: Int, unit: Unit) -> Text { "{number(amount, unit)} {noun(unit)}" }

pub fn reach_text(reach: Hour) -> Text {
  if reach == hours_per_week { "holds until payday" } else { "ends {calendar.hour_text(reach)}" }
}

expect with_unit(24_552, :bread) == "2,455.2 loaves" and number(6, :bread) == "0.6"
expect with_unit(24_552, :banknotes) == "24,552 drells"
