// What's on the drafting desk: the year, and the part of it that's being looked at.
import ./pointer
import ./press
import ./rules/calendar { Hour, WeekIndex, hours_per_week, weeks_per_year }
import ./rules/gift { Offer, Pair }
import ./rules/tally { Unit }
import ./rules/year { Repeat, Year }
import ./tour
import ./town/errands { Errand }

// The page opens in October, when there's most to see.
const opening_week = 40
const swelling_ms = 1300.0

pub type Scene = week | street

pub type Piece = tag(Errand) | awning(Pair)

// What's being dragged, and where it and the pointer were when it was picked up.
type Drag { piece: Piece, hour: Hour, pointer_id: Int, pointer_x: F64 }

// What's been typed for a gift of this week, and hasn't yet taken effect.
type Typed { pair: Pair, loaves: Int }

pub var year = Year()
pub var week_index: WeekIndex = opening_week
pub var scene = Scene.week
pub var unit = Unit.bread

// How far the roofs have swollen, from 0 in bread to 1 in banknotes.
pub var swell = 0.0
var drag: Drag? = none
var typed: Typed? = none

// The pair whose gift was last asked to be more than its giver can pay for.
pub var stopped: Pair? = none

// The errands that gifts have sent back to their recorded hours, since anything was last moved.
pub var returned: List<Errand> = []

// The gift that was last repeated, until the year is changed again or the week is turned.
pub var repeated: Repeat? = none

pub live is_swollen = @swell > 0.0
pub live is_typing = @typed is not none
pub live weeks = @year.weeks()
pub live revision = @year.revisions[@week_index]
pub live week = @revision.redrawn
pub live roof = @week.roof(:brandl)

pub fn turn_to(index: Int) {
  take_typed()
  tour.pause()
  cancel_drag()
  drop_notices()
  pointer.leave()
  chosen = index.clamp(0, weeks_per_year - 1)
  if chosen != @week_index { @repeated = none }
  @week_index = chosen
}

// Turns to the next week without pausing the tour.
pub fn advance() {
  cancel_drag()
  drop_notices()
  @repeated = none
  @week_index += 1
}

fn drop_notices() {
  @stopped = none
  @returned = []
}

pub fn show(chosen: Scene) {
  take_typed()
  cancel_drag()
  pointer.leave()
  @scene = chosen
}

pub fn open(index: WeekIndex) {
  turn_to(index)
  show(:week)
}

pub fn measure_in(chosen: Unit) { @unit = chosen }

task follow_unit {
  restart on @unit

  (from, to) = (@swell.cbrt(), if @unit == :bread { 0.0 } else { 1.0 })
  if from != to and not Window.matches_media("(prefers-reduced-motion: reduce)") {
    start = await Window.next_frame()
    loop {
      progress = ((await Window.next_frame()) - start) / swelling_ms
      if progress >= 1.0 { break }

      // The cube gives most of the time to the part of the growth that's still on the sheet.
      @swell = (from + (to - from) * progress).powi(3)
    }
  }

  @swell = to
}

pub fn move(errand: Errand, hour: Int) {
  take_typed()
  tour.pause()
  drop_notices()
  was = @revision.hour(errand)
  @year.move(@week_index, errand, hour)
  if @revision.hour(errand) != was { @repeated = none }
}

pub fn put_back() {
  take_typed()
  drop_notices()
  @year.put_back(@week_index)
  @repeated = none
}

pub fn put_all_back() {
  take_typed()
  drop_notices()
  pointer.leave()
  @year = Year()
  @repeated = none
}

pub fn pencil_in(pair: Pair) {
  take_typed()
  cancel_drag()
  pencil(Offer { pair, loaves: 1, brought: @week.first_wet_hour(pair.receiver) else 0 })
}

pub fn add_loaves(pair: Pair, more: Int) {
  take_typed()
  cancel_drag()
  offer = @week.offer(pair) else return
  give(pair, offer.loaves + more)
}

fn give(pair: Pair, loaves: Int) {
  offer = @week.offer(pair) else return
  pencil(Offer { ..offer, loaves: max(loaves, 1) })
}

pub fn type_loaves(pair: Pair, loaves: Int) {
  tour.pause()
  cancel_drag()
  @typed = Typed { pair, loaves }
}

// Does what Enter would. A control can act while the field still has the focus, so whatever changes
// the year, or puts another gift on the pad, begins with this.
pub fn take_typed() {
  Typed { pair, loaves } = @typed.take() else return
  give(pair, loaves)
}

// The number can bring a notice or drop a report, which moves the buttons below them.
pub action finish_typing() {
  skip if running

  if not press.is_down { return take_typed() }
  await press.release()

  // The press may have been for another story than the gift's.
  asked = pointer.spot
  take_typed()
  if asked is some(spot) { pointer.point_at(spot) }
}

pub fn bring(pair: Pair, hour: Int) {
  take_typed()
  offer = @week.offer(pair) else return
  pencil(Offer { ..offer, brought: hour.clamp(0, hours_per_week - 1) })
}

fn pencil(wanted: Offer) {
  tour.pause()
  moved = Errand.all.filter(errand => @week.moves.has(errand))
  @stopped = if wanted.loaves > @revision.most_loaves(wanted.pair) { wanted.pair } else { none }
  was = @week.offer(wanted.pair)
  if was != wanted { @year.pencil(@week_index, wanted) }
  if @week.offer(wanted.pair) != was { @repeated = none }
  @returned += moved.filter(errand => not @week.moves.has(errand))
  if @week.offer(wanted.pair) is not none { pointer.point_at(:gift(:penciled(wanted.pair))) }
}

pub fn repeat(pair: Pair) {
  take_typed()
  tour.pause()
  cancel_drag()
  offer = @week.offer(pair) else return
  @repeated = @year.repeat(@week_index, offer)
}

pub fn rub_out(pair: Pair) {
  take_typed()
  tour.pause()
  cancel_drag()
  drop_notices()
  pointer.leave_from(:gift(:penciled(pair)))
  @year.rub_out(@week_index, pair)
  @repeated = none
}

fn is_held_by_another(pointer_id: Int) -> Bool {
  @drag is some(held) and held.pointer_id != pointer_id
}

// Returns none if the piece can't be moved.
fn hour_of(piece: Piece) -> Hour? {
  match piece {
    :tag(errand) => if @revision.can_move(errand) { @revision.hour(errand) } else { none }
    :awning(pair) => (try @week.offer(pair)).brought
  }
}

fn slide(piece: Piece, hour: Int) {
  match piece {
    :tag(errand) => move(errand, hour)
    :awning(pair) => bring(pair, hour)
  }
}

pub fn pick_up(piece: Piece, pointer_id: Int, pointer_x: F64) {
  take_typed()
  tour.pause()
  if is_held_by_another(pointer_id) { return }
  hour = hour_of(piece) else return
  @drag = Drag { piece, hour, pointer_id, pointer_x }
}

pub fn drag_to(pointer_id: Int, pointer_x: F64, pixels_per_hour: F64) {
  held = @drag else return
  if held.pointer_id != pointer_id { return }
  hour = F64(held.hour) + (pointer_x - held.pointer_x) / pixels_per_hour
  slide(held.piece, hour.round().to_int_clamped())
}

pub fn let_go(pointer_id: Int) {
  if @drag?.pointer_id == pointer_id { @drag = none }
}

pub fn lose_pointer(pointer_id: Int) {
  if @drag?.pointer_id == pointer_id { cancel_drag() }
}

pub fn cancel_drag() {
  held = @drag.take() else return
  slide(held.piece, held.hour)
}
