// What each kind of action interrupts and clears. Every action begins with `make_way_for`, and
// alters the week on the desk inside `change_week`.
import ./desk
import ./drag
import ./notices
import ./pointer
import ./tour
import ./typing

// typed    Takes any typed loaves. A control can act while the field still has the focus, so this
//          comes before whatever could change the year, or put another gift on the pad.
// tour     Pauses the year, so that the week that's been chosen or worked on isn't turned away.
// drag     Abandons a drag, since its piece may leave the sheet, or a gift change where it can go.
// notices  Drops the pad's two notices, since the week, moves or gift that they told of are going.
// story    Drops the story that's being pointed at, since what it tells of may be gone.
pub table Kind     | typed: Bool | tour: Bool | drag: Bool | notices: Bool | story: Bool {
  turning          | true        | true       | true       | true          | true
  // The year turns its own week. Nothing is typed while it plays, and a mouse that rests on the
  // drawing keeps its story from week to week.
  playing_on       | false       | false      | true       | true          | false
  // The year can be watched in either scene or unit, and the week's notices are still true.
  switching_scene  | true        | false      | true       | false         | true
  switching_unit   | false       | false      | false      | false         | false
  // The tour then starts or pauses itself. From the start of the year, it's `turning` too.
  pressing_play    | true        | false      | false      | false         | false
  // Opening the pad, closing it, or choosing a pair. None of that changes the year.
  using_the_pad    | true        | false      | false      | false         | false
  // These two lead to the typed loaves, so they mustn't take them.
  entering_field   | false       | true       | false      | false         | false
  typing           | false       | true       | true       | false         | false
  // These three are how a drag goes on, so they mustn't abandon it.
  picking_up       | true        | true       | false      | false         | false
  moving           | true        | true       | false      | true          | false
  bringing         | true        | true       | false      | false         | false
  // Making a gift, stepping its loaves or repeating it. None of those brings back a move that was
  // undone, so the notice of that stays.
  giving           | true        | true       | true       | false         | false
  // Only the gift's own story goes.
  rubbing_out      | true        | true       | true       | true          | false
  // Putting back leaves nothing new to look at, so the year plays on. It needn't abandon a drag,
  // since a week's tags stay on the sheet, and the street has none.
  putting_back     | true        | false      | false      | true          | false
  putting_all_back | true        | false      | false      | true          | true
}

// The order matters, since taking the loaves can bring a notice and a story. Abandoning a drag
// comes back here once, to slide the piece home as `moving` or `bringing`.
pub fn make_way_for(kind: Kind) {
  // The claims in app.stet rest on this.
  claim if kind is :moving | :giving | :rubbing_out | :putting_back { typing.take_loaves called }

  if kind.typed { typing.take_loaves() }
  if kind.tour { tour.pause() }
  if kind.drag { drag.abandon() }
  if kind.notices { notices.drop_notices() }
  if kind.story { pointer.leave() }
}

// A repeat's report goes by what an action did, and not by its kind. It stays until the week is
// turned, or one of its gifts or moves really is different.
pub fn change_week(change: fn()) {
  was = (desk.week_index, desk.week.offers, desk.week.moves)
  change()
  if (desk.week_index, desk.week.offers, desk.week.moves) != was { notices.drop_report() }
}
