// Lemmas on what a movable errand costs.
part of revision

proof fn bought_under_roof(errand: Errand, recorded: Week) {
  claim if recorded.moves.is_empty()
      and errand.hour_in(recorded.index) < recorded.roof(:brandl).reach() {
    was_bought(errand, recorded)
  }

  week.errand_is_found(recorded, errand)
  if recorded.roof(:brandl).notch_for(:errand(errand)) is some(notch)
      and notch.purchase.hour < recorded.roof(:brandl).reach() {
    roof.paid_under_roof(recorded.roof(:brandl), notch)
  }
}

// A moved errand is paid in full in both weeks, so only its price differs.
proof fn moved_is_paid(revision: Revision, errand: Errand) {
  claim if revision.redrawn.moves.has(errand) {
    is_paid_at(errand, revision.recorded, revision.recorded_hour(errand))
      and is_paid_at(errand, revision.redrawn, revision.hour(errand))
  }

  if not revision.redrawn.moves.has(errand) { return }
  no_roof_is_worse(revision, :brandl)
  paid_at_its_hour(errand, revision.recorded, revision.recorded_hour(errand))
  paid_at_its_hour(errand, revision.redrawn, revision.hour(errand))
}

spec fn is_paid_at(errand: Errand, shown: Week, hour: Hour) -> Bool {
  shown.roof(:brandl).notch_for(:errand(errand)) is some(notch)
    and notch.depth(:banknotes) == errand.loaves * shown.roof(:brandl).prices.at(hour)
}

proof fn paid_at_its_hour(errand: Errand, shown: Week, hour: Hour) {
  require hour == (shown.moves.get(errand) else errand.hour_in(shown.index))
  require hour < shown.roof(:brandl).reach()
  claim is_paid_at(errand, shown, hour)

  week.errand_is_found(shown, errand)
  roof.paid_under_roof(shown.roof(:brandl), notch_of(errand, shown))
}
