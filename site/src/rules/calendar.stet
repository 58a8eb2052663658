// The year has 52 weeks. Each runs from noon on a Friday, when wages are paid, to the next.
import time

pub const weeks_per_year = 52
pub const hours_per_week = 168

pub type WeekIndex = Int where 0 <= it < weeks_per_year

// The hours since wages were paid.
pub type Hour = Int where 0 <= it <= hours_per_week

const noon = 12

// The story names no year. This is one whose first Friday is the fifth of January.
const first_payday = time.Date { year: 2001, month: 1, day: 5 }

pub const day_names: List<Text> = [
  "Friday", "Saturday", "Sunday", "Monday", "Tuesday", "Wednesday", "Thursday", "Friday",
]

pub const month_names: List<Text> = [
  "January", "February", "March", "April", "May", "June", "July", "August", "September", "October",
  "November", "December",
]

// Payday is day 0, and the next Friday's morning is day 7.
pub fn day_of(hour: Hour) -> Int { (hour + noon) / 24 }

pub fn first_hour_of(day: Int) -> Hour { (day * 24 - noon).clamp(0, hours_per_week) }

pub fn date_of(week: WeekIndex, hour: Hour) -> time.Date {
  first_payday.plus_days(week * 7 + day_of(hour)) else panic("the year is on the calendar")
}

// The month of the week's payday, where January is 0.
pub fn month_of(week: WeekIndex) -> Int { date_of(week, 0).month - 1 }

pub fn opens_month(week: WeekIndex) -> Bool { date_of(week, 0).day <= 7 }

pub fn date_text(week: WeekIndex, hour: Hour = 0) -> Text {
  date = date_of(week, hour)
  "{date.day} {month_names[date.month - 1]}"
}

pub fn hour_text(hour: Hour) -> Text {
  day = day_of(hour)
  clock = match (hour + noon) % 24 {
    0 => "12 am"
    12 => "noon"
    morning if morning < noon => "{morning} am"
    afternoon => "{afternoon - noon} pm"
  }

  if day == 7 { "next Friday {clock}" } else { "{day_names[day]} {clock}" }
}

expect hour_text(0) == "Friday noon" and hour_text(168) == "next Friday noon"
expect hour_text(12) == "Saturday 12 am" and hour_text(77) == "Monday 5 pm"
expect date_text(0) == "5 January" and date_text(51, hour: 168) == "4 January"
expect month_of(38) == 8 and month_of(39) == 9
expect opens_month(35) and not opens_month(34) and not opens_month(36)
