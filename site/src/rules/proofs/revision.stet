part of revision

proof fn bought_under_roof(errand: Errand, recorded: Week) {
  claim if recorded.moves.is_empty()
      and errand.hour_in(recorded.index) < recorded.roof(:brandl).reach() {
    was_bought(errand, recorded)
  }

  week.errand_is_found(recorded, errand)
  if recorded.roof(:brandl).notch_for(:errand(errand)) is some(notch)
      and notch.purchase.hour < recorded.roof(:brandl).reach() {
    roof.paid_under_roof(recorded.roof(:brandl), notch)
  }
}

// A moved errand is paid in full in both weeks, so only its price differs.
proof fn discount_is_real(revision: Revision, errand: Errand) {
  require revision.redrawn.moves.has(errand)
  claim revision.discount(errand) >= 0
  claim notch_of(errand, revision.recorded).depth(:banknotes)
      - notch_of(errand, revision.redrawn).depth(:banknotes)
    == revision.discount(errand)

  no_roof_is_worse(revision, :brandl)
  week.errand_is_found(revision.recorded, errand)
  week.errand_is_found(revision.redrawn, errand)
  roof.paid_under_roof(revision.recorded.roof(:brandl), notch_of(errand, revision.recorded))
  roof.paid_under_roof(revision.redrawn.roof(:brandl), notch_of(errand, revision.redrawn))
}
