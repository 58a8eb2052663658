// The chapters of the year.
import ../rules/calendar { WeekIndex }

pub type Season = calm | creeping | runaway | after

pub table season_of(week: WeekIndex) -> Season {
  0..=16  => :calm
  17..=29 => :creeping
  30..=47 => :runaway
  else    => :after
}
