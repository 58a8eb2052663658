// A week as it happened, beside the same week with some of the Brandls' errands run earlier.
import ../town/errands { Errand }
import ../town/favors { Favor }
import ../town/households { Household }
import ./calendar { Hour, WeekIndex, hours_per_week }
import ./roof { Notch }
import ./tally { Unit }
import ./week { Week }

part proofs/revision

pub type Revision { pub readonly recorded: Week, pub readonly redrawn: Week }
  // The two differ only by the moves.
  claim @redrawn.index == @recorded.index and @recorded.moves.is_empty()
  // Only what was bought before the roof ended can be moved.
  claim every errand, _ in @redrawn.moves { is_under_roof(errand, @recorded) }
  // So it was paid for in full, and it only moves to an earlier hour.
  claim every errand, hour in @redrawn.moves {
    was_bought(errand, @recorded) and hour < errand.hour_in(@recorded.index)
  }

fn notch_of(errand: Errand, week: Week) -> Notch {
  week.roof(:brandl).notch_for(:errand(errand)) else panic("every errand is on each week's list")
}

fn was_bought(errand: Errand, week: Week) -> Bool {
  week.roof(:brandl).notch_for(:errand(errand)) is some(notch) and notch.is_paid_in_full()
}

// Being paid in full isn't enough. A purchase may take exactly the last note, and if prices are
// flat, making that one earlier would end the roof earlier.
fn is_under_roof(errand: Errand, week: Week) -> Bool {
  claim if result and week.moves.is_empty() { was_bought(errand, week) }

  proof bought_under_roof(errand, week)
  errand.hour_in(week.index) < week.roof(:brandl).reach()
}

pub fn Revision.new(index: WeekIndex) -> Revision {
  claim result.recorded.index == index and not result.has_moves()

  recorded = Week(index)
  Revision { recorded, redrawn: recorded }
}

pub fn Revision.has_moves(self) -> Bool { not @redrawn.moves.is_empty() }

pub fn Revision.can_move(self, errand: Errand) -> Bool {
  claim result == (@recorded.roof(:brandl).notes_at(@recorded_hour(errand)) > 0)

  is_under_roof(errand, @recorded)
}

pub fn Revision.recorded_hour(self, errand: Errand) -> Hour { errand.hour_in(@recorded.index) }

pub fn Revision.hour(self, errand: Errand) -> Hour {
  @redrawn.moves.get(errand) else @recorded_hour(errand)
}

// The errand stops at payday if `wanted` is too early, and at its recorded hour if it's too late.
pub spec fn Revision.is_after_move(self, before: Revision, errand: Errand, wanted: Int) -> Bool {
  latest = before.recorded_hour(errand)
  stop = if before.can_move(errand) { max(0, min(wanted, latest)) } else { latest }
  @hour(errand) == stop
    and every other: Errand { other == errand or @hour(other) == before.hour(other) }
}

pub fn Revision.move(edit self, errand: Errand, wanted: Int) {
  claim identical(@recorded, old @recorded)
  claim @is_after_move(old self, errand, wanted)

  hour = wanted.clamp(0, @recorded_hour(errand))
  if not @can_move(errand) or hour == @hour(errand) { return }
  var moves = copy @redrawn.moves
  if hour == @recorded_hour(errand) { _ = moves.swap_remove(errand) } else { moves[errand] = hour }

  @redrawn = Week(@recorded.index, moves: moves)
}

// In bread, what no longer spoils. In banknotes, how much less the moved errands cost.
pub fn Revision.saving(self, unit: Unit) -> Int {
  claim result >= 0

  // Every slice that's said to be saved is on the table or in the purse.
  spec was = @recorded.roof(:brandl).friday.bread
  spec now = @redrawn.roof(:brandl).friday.bread
  claim if unit == :bread { result == (now.spent + now.saved) - (was.spent + was.saved) }
  claim if unit == :banknotes {
    result == @redrawn.moves.keys().sum(errand => @discount(errand))
  }

  proof no_roof_is_worse(self, :brandl)
  match unit {
    :bread => spoiled(@recorded) - spoiled(@redrawn)
    :banknotes => @redrawn.moves.keys().sum(errand => @notes_saved_on(errand))
  }
}

fn Revision.notes_saved_on(self, errand: Errand) -> Int {
  claim if @redrawn.moves.has(errand) { result == @discount(errand) and result >= 0 }

  proof moved_is_paid(self, errand)
  notch_of(errand, @recorded).depth(:banknotes) - notch_of(errand, @redrawn).depth(:banknotes)
}

// What an errand's loaves rose by, between its new hour and its recorded one.
spec fn Revision.discount(self, errand: Errand) -> Int {
  prices = @recorded.roof(:brandl).prices
  errand.loaves * (prices.at(@recorded_hour(errand)) - prices.at(@hour(errand)))
}

fn spoiled(week: Week) -> Int { week.roof(:brandl).friday.bread.spoiled }

pub fn Revision.hours_gained(self) -> Int {
  claim result >= 0
  claim @recorded.roof(:brandl).reach() + result == @redrawn.roof(:brandl).reach()

  proof no_roof_is_worse(self, :brandl)
  @redrawn.roof(:brandl).reach() - @recorded.roof(:brandl).reach()
}

// Buying earlier never hurts. These three hold of any week that the page can show.
pub proof fn no_roof_is_worse(revision: Revision, household: Household) {
  spec was = revision.recorded.roof(household)
  spec now = revision.redrawn.roof(household)
  claim now.reach() >= was.reach()
  claim now.friday.notes.saved >= was.friday.notes.saved
  claim now.friday.bread.spent >= was.friday.bread.spent
  claim now.friday.bread.spoiled <= was.friday.bread.spoiled

  week.roofs_compare(revision.redrawn, revision.recorded, household)
}

pub proof fn no_gift_shrinks(revision: Revision, favor: Favor) {
  claim if revision.recorded.awning(favor) is some(was) {
    revision.redrawn.awning(favor) is some(now)
      and now.notch.depth(:bread) >= was.notch.depth(:bread)
  }

  week.gifts_compare(revision.redrawn, revision.recorded, favor)
}

pub proof fn nobody_gets_wetter(revision: Revision, household: Household, hour: Hour) {
  require hour < hours_per_week
  claim if revision.redrawn.is_wet(household, hour) { revision.recorded.is_wet(household, hour) }

  no_roof_is_worse(revision, household)
  prove every favor: Favor {
    if revision.recorded.shelters(favor, household, hour) {
      revision.redrawn.shelters(favor, household, hour)
    }
  } by {
    no_gift_shrinks(revision, favor)
  }
}
