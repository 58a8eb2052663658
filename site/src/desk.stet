// What's on the drafting desk: the year, and the part of it that's being looked at.
import ./interruptions { change_week, make_way_for }
import ./notices
import ./pointer
import ./rules/calendar { WeekIndex, hours_per_week, weeks_per_year }
import ./rules/gift { Offer, Pair }
import ./rules/tally { Unit }
import ./rules/year { Year }
import ./town/errands { Errand }

// The page opens in October, when there's most to see.
const opening_week = 40

pub type Scene = week | street

pub var year = Year()
pub var week_index: WeekIndex = opening_week
pub var scene = Scene.week
pub var unit = Unit.bread

pub live weeks = @year.weeks()
pub live revision = @year.revisions[@week_index]
pub live week = @revision.redrawn
pub live roof = @week.roof(:brandl)

pub fn turn_to(index: Int) {
  make_way_for(:turning)
  change_week(() => { @week_index = index.clamp(0, weeks_per_year - 1) })
}

// The tour's own turn to the next week.
pub fn advance() {
  make_way_for(:playing_on)
  change_week(() => { @week_index += 1 })
}

pub fn show(chosen: Scene) {
  make_way_for(:switching_scene)
  @scene = chosen
}

pub fn open(index: WeekIndex) {
  turn_to(index)
  show(:week)
}

pub fn measure_in(chosen: Unit) {
  make_way_for(:switching_unit)
  @unit = chosen
}

pub fn move(errand: Errand, hour: Int) {
  make_way_for(:moving)
  change_week(() => @year.move(@week_index, errand, hour))
}

pub fn put_back() {
  make_way_for(:putting_back)
  change_week(() => @year.put_back(@week_index))
}

pub fn put_all_back() {
  make_way_for(:putting_all_back)
  change_week(() => { @year = Year() })
}

pub fn pencil_in(pair: Pair) {
  make_way_for(:giving)
  pencil(Offer { pair, loaves: 1, brought: @week.first_wet_hour(pair.receiver) else 0 })
}

pub fn add_loaves(pair: Pair, more: Int) {
  make_way_for(:giving)
  offer = @week.offer(pair) else return
  set_loaves(pair, offer.loaves + more)
}

// This isn't an action of its own, since it's how typed loaves are taken on the way to one.
pub fn set_loaves(pair: Pair, loaves: Int) {
  offer = @week.offer(pair) else return
  pencil(Offer { ..offer, loaves: max(loaves, 1) })
}

pub fn bring(pair: Pair, hour: Int) {
  make_way_for(:bringing)
  offer = @week.offer(pair) else return
  pencil(Offer { ..offer, brought: hour.clamp(0, hours_per_week - 1) })
}

fn pencil(wanted: Offer) {
  moved = Errand.all.filter(errand => @week.moves.has(errand))
  is_too_many = wanted.loaves > @revision.most_loaves(wanted.pair)
  if @week.offer(wanted.pair) != wanted { change_week(() => @year.pencil(@week_index, wanted)) }
  sent_back = moved.filter(errand => not @week.moves.has(errand))
  notices.tell_of_gift(wanted.pair, is_too_many, sent_back)
  if @week.offer(wanted.pair) is not none { pointer.point_at(:gift(:penciled(wanted.pair))) }
}

pub fn repeat(pair: Pair) {
  make_way_for(:giving)
  offer = @week.offer(pair) else return
  notices.tell_of_repeat(@year.repeat(@week_index, offer))
}

pub fn rub_out(pair: Pair) {
  make_way_for(:rubbing_out)
  pointer.leave_from(:gift(:penciled(pair)))
  change_week(() => @year.rub_out(@week_index, pair))
}
