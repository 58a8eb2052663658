// What's on the drafting desk: the year, and the part of it that's being looked at.
import ./drag
import ./notices
import ./pointer
import ./press
import ./rules/calendar { WeekIndex, hours_per_week, weeks_per_year }
import ./rules/gift { Offer, Pair }
import ./rules/tally { Unit }
import ./rules/year { Year }
import ./tour
import ./town/errands { Errand }
import ./typing

// The page opens in October, when there's most to see.
const opening_week = 40

pub type Scene = week | street

pub var year = Year()
pub var week_index: WeekIndex = opening_week
pub var scene = Scene.week
pub var unit = Unit.bread

pub live weeks = @year.weeks()
pub live revision = @year.revisions[@week_index]
pub live week = @revision.redrawn
pub live roof = @week.roof(:brandl)

pub fn turn_to(index: Int) {
  typing.take_loaves()
  tour.pause()
  drag.abandon()
  notices.drop_notices()
  pointer.leave()
  chosen = index.clamp(0, weeks_per_year - 1)
  if chosen != @week_index { notices.drop_report() }
  @week_index = chosen
}

// Turns to the next week without pausing the tour.
pub fn advance() {
  drag.abandon()
  notices.drop_notices()
  notices.drop_report()
  @week_index += 1
}

pub fn show(chosen: Scene) {
  typing.take_loaves()
  drag.abandon()
  pointer.leave()
  @scene = chosen
}

pub fn open(index: WeekIndex) {
  turn_to(index)
  show(:week)
}

pub fn measure_in(chosen: Unit) { @unit = chosen }

pub fn move(errand: Errand, hour: Int) {
  typing.take_loaves()
  tour.pause()
  notices.drop_notices()
  was = @revision.hour(errand)
  @year.move(@week_index, errand, hour)
  if @revision.hour(errand) != was { notices.drop_report() }
}

pub fn put_back() {
  typing.take_loaves()
  notices.drop_notices()
  @year.put_back(@week_index)
  notices.drop_report()
}

pub fn put_all_back() {
  typing.take_loaves()
  notices.drop_notices()
  pointer.leave()
  @year = Year()
  notices.drop_report()
}

pub fn pencil_in(pair: Pair) {
  typing.take_loaves()
  drag.abandon()
  pencil(Offer { pair, loaves: 1, brought: @week.first_wet_hour(pair.receiver) else 0 })
}

pub fn add_loaves(pair: Pair, more: Int) {
  typing.take_loaves()
  drag.abandon()
  offer = @week.offer(pair) else return
  set_loaves(pair, offer.loaves + more)
}

pub fn set_loaves(pair: Pair, loaves: Int) {
  offer = @week.offer(pair) else return
  pencil(Offer { ..offer, loaves: max(loaves, 1) })
}

pub fn bring(pair: Pair, hour: Int) {
  typing.take_loaves()
  offer = @week.offer(pair) else return
  pencil(Offer { ..offer, brought: hour.clamp(0, hours_per_week - 1) })
}

fn pencil(wanted: Offer) {
  tour.pause()
  moved = Errand.all.filter(errand => @week.moves.has(errand))
  is_too_many = wanted.loaves > @revision.most_loaves(wanted.pair)
  was = @week.offer(wanted.pair)
  if was != wanted { @year.pencil(@week_index, wanted) }
  if @week.offer(wanted.pair) != was { notices.drop_report() }
  sent_back = moved.filter(errand => not @week.moves.has(errand))
  notices.tell_of_gift(wanted.pair, is_too_many, sent_back)
  if @week.offer(wanted.pair) is not none { pointer.point_at(:gift(:penciled(wanted.pair))) }
}

pub fn repeat(pair: Pair) {
  typing.take_loaves()
  tour.pause()
  drag.abandon()
  offer = @week.offer(pair) else return
  notices.tell_of_repeat(@year.repeat(@week_index, offer))
}

pub fn rub_out(pair: Pair) {
  typing.take_loaves()
  tour.pause()
  drag.abandon()
  notices.drop_notices()
  pointer.leave_from(:gift(:penciled(pair)))
  @year.rub_out(@week_index, pair)
  notices.drop_report()
}
