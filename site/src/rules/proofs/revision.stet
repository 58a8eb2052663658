part of revision

proof fn bought_under_roof(errand: Errand, recorded: Week) {
  claim if recorded.moves.is_empty()
      and errand.hour_in(recorded.index) < recorded.roof(:brandl).reach() {
    was_bought(errand, recorded)
  }

  week.errand_is_found(recorded, errand)
  if recorded.roof(:brandl).notch_for(:errand(errand)) is some(notch)
      and notch.purchase.hour < recorded.roof(:brandl).reach() {
    roof.paid_under_roof(recorded.roof(:brandl), notch)
  }
}
