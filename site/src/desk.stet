// What's on the drafting desk: the year, and the part of it that's being looked at.
import ./rules/calendar { WeekIndex, weeks_per_year }
import ./rules/revision { Revision }
import ./rules/tally { Unit }

// The page opens in October, when there's most to see.
const opening_week = 40

pub var year = List.filled_by(weeks_per_year, index => Revision(index))
pub var week_index: WeekIndex = opening_week
pub var unit = Unit.bread

pub live revision = @year[@week_index]
pub live week = @revision.redrawn
pub live roof = @week.roof(:brandl)

pub fn turn_to(index: Int) { @week_index = index.clamp(0, weeks_per_year - 1) }
