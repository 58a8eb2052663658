// What's on the drafting desk: the year, and the part of it that's being looked at.
import ./drag
import ./pointer
import ./press
import ./rules/calendar { WeekIndex, hours_per_week, weeks_per_year }
import ./rules/gift { Offer, Pair }
import ./rules/tally { Unit }
import ./rules/year { Repeat, Year }
import ./tour
import ./town/errands { Errand }

// The page opens in October, when there's most to see.
const opening_week = 40

pub type Scene = week | street

// What's been typed for a gift of this week, and hasn't yet taken effect.
type Typed { pair: Pair, loaves: Int }

pub var year = Year()
pub var week_index: WeekIndex = opening_week
pub var scene = Scene.week
pub var unit = Unit.bread

var typed: Typed? = none

// The pair whose gift was last asked to be more than its giver can pay for.
pub var stopped: Pair? = none

// The errands that gifts have sent back to their recorded hours, since anything was last moved.
pub var returned: List<Errand> = []

// The gift that was last repeated, until the year is changed again or the week is turned.
pub var repeated: Repeat? = none

pub live is_typing = @typed is not none
pub live weeks = @year.weeks()
pub live revision = @year.revisions[@week_index]
pub live week = @revision.redrawn
pub live roof = @week.roof(:brandl)

pub fn turn_to(index: Int) {
  take_typed()
  tour.pause()
  drag.abandon()
  drop_notices()
  pointer.leave()
  chosen = index.clamp(0, weeks_per_year - 1)
  if chosen != @week_index { @repeated = none }
  @week_index = chosen
}

// Turns to the next week without pausing the tour.
pub fn advance() {
  drag.abandon()
  drop_notices()
  @repeated = none
  @week_index += 1
}

fn drop_notices() {
  @stopped = none
  @returned = []
}

pub fn show(chosen: Scene) {
  take_typed()
  drag.abandon()
  pointer.leave()
  @scene = chosen
}

pub fn open(index: WeekIndex) {
  turn_to(index)
  show(:week)
}

pub fn measure_in(chosen: Unit) { @unit = chosen }

pub fn move(errand: Errand, hour: Int) {
  take_typed()
  tour.pause()
  drop_notices()
  was = @revision.hour(errand)
  @year.move(@week_index, errand, hour)
  if @revision.hour(errand) != was { @repeated = none }
}

pub fn put_back() {
  take_typed()
  drop_notices()
  @year.put_back(@week_index)
  @repeated = none
}

pub fn put_all_back() {
  take_typed()
  drop_notices()
  pointer.leave()
  @year = Year()
  @repeated = none
}

pub fn pencil_in(pair: Pair) {
  take_typed()
  drag.abandon()
  pencil(Offer { pair, loaves: 1, brought: @week.first_wet_hour(pair.receiver) else 0 })
}

pub fn add_loaves(pair: Pair, more: Int) {
  take_typed()
  drag.abandon()
  offer = @week.offer(pair) else return
  give(pair, offer.loaves + more)
}

fn give(pair: Pair, loaves: Int) {
  offer = @week.offer(pair) else return
  pencil(Offer { ..offer, loaves: max(loaves, 1) })
}

pub fn type_loaves(pair: Pair, loaves: Int) {
  tour.pause()
  drag.abandon()
  @typed = Typed { pair, loaves }
}

// Does what Enter would. A control can act while the field still has the focus, so whatever changes
// the year, or puts another gift on the pad, begins with this.
pub fn take_typed() {
  Typed { pair, loaves } = @typed.take() else return
  give(pair, loaves)
}

// The number can bring a notice or drop a report, which moves the buttons below them.
pub action finish_typing() {
  skip if running

  if not press.is_down { return take_typed() }
  await press.release()

  // The press may have been for another story than the gift's.
  asked = pointer.spot
  take_typed()
  if asked is some(spot) { pointer.point_at(spot) }
}

pub fn bring(pair: Pair, hour: Int) {
  take_typed()
  offer = @week.offer(pair) else return
  pencil(Offer { ..offer, brought: hour.clamp(0, hours_per_week - 1) })
}

fn pencil(wanted: Offer) {
  tour.pause()
  moved = Errand.all.filter(errand => @week.moves.has(errand))
  @stopped = if wanted.loaves > @revision.most_loaves(wanted.pair) { wanted.pair } else { none }
  was = @week.offer(wanted.pair)
  if was != wanted { @year.pencil(@week_index, wanted) }
  if @week.offer(wanted.pair) != was { @repeated = none }
  @returned += moved.filter(errand => not @week.moves.has(errand))
  if @week.offer(wanted.pair) is not none { pointer.point_at(:gift(:penciled(wanted.pair))) }
}

pub fn repeat(pair: Pair) {
  take_typed()
  tour.pause()
  drag.abandon()
  offer = @week.offer(pair) else return
  @repeated = @year.repeat(@week_index, offer)
}

pub fn rub_out(pair: Pair) {
  take_typed()
  tour.pause()
  drag.abandon()
  drop_notices()
  pointer.leave_from(:gift(:penciled(pair)))
  @year.rub_out(@week_index, pair)
  @repeated = none
}
