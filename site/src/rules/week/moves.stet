// Which of the Brandls' errands can be run earlier, and at which hours.
part of week

// A new hour for any of the Brandls' errands that's run earlier than it was.
pub type Moves = Map<Errand, Hour>

// An errand that's run under the roof can move to any earlier hour. The one that ends the roof has
// to save more than the wage lacked, or it would only empty the purse sooner.
pub spec fn Week.allows_move(self, errand: Errand, hour: Hour) -> Bool {
  spec recorded = errand.hour_in(@index)
  claim if @roof(:brandl).notes_at(recorded) > 0 { result == (hour < recorded) }

  // Nothing moves later, and nothing that's wanted after the money has gone moves at all.
  claim if result {
    hour < recorded and @roof(:brandl).notes_at(recorded - 1) > 0
  }

  (roof, was) = (@roof(:brandl), errand.hour_in(@index))
  if hour >= was or was > roof.reach() { return false }
  saving = errand.loaves * (roof.prices.at(was) - roof.prices.at(hour))
  was < roof.reach() or saving > roof.due_at(was) - roof.payday.notes.wage
}

spec fn Week.moves_only(self, errand: Errand) -> Bool {
  every other, _ in @moves { other == errand }
}

// The errand that ends the roof can move to just those hours at which, moved alone, it makes the
// roof last longer.
pub proof fn last_errand_moves_if_it_helps(alone: Week, unmoved: Week, errand: Errand, hour: Hour) {
  require alone.index == unmoved.index and alone.offers == unmoved.offers
  require unmoved.moves.is_empty()
  require alone.moves_only(errand) and alone.moves.get(errand) == hour
  require hour < errand.hour_in(unmoved.index)
  require errand.hour_in(unmoved.index) == unmoved.roof(:brandl).reach()
  claim unmoved.allows_move(errand, hour)
    == (alone.roof(:brandl).reach() > unmoved.roof(:brandl).reach())

  end_is_passed(alone, unmoved, errand, hour)
}
