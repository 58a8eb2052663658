// Lemmas on what a moved errand costs.
part of revision

pub proof fn moved_is_paid(revision: Revision, errand: Errand) {
  require revision.redrawn.moves.has(errand)
  claim is_paid_at(errand, revision.redrawn, revision.hour(errand))

  no_roof_is_worse(revision, :brandl)
  paid_at_its_hour(errand, revision.redrawn, revision.hour(errand))
}

spec fn is_paid_at(errand: Errand, shown: Week, hour: Hour) -> Bool {
  shown.roof(:brandl).notch_for(:errand(errand)) is some(notch)
    and notch.depth(:banknotes) == errand.loaves * shown.roof(:brandl).prices.at(hour)
}

proof fn paid_at_its_hour(errand: Errand, shown: Week, hour: Hour) {
  require hour == (shown.moves.get(errand) else errand.hour_in(shown.index))
  require hour < shown.roof(:brandl).reach()
  claim is_paid_at(errand, shown, hour)

  week.errand_is_found(shown, errand)
  roof.paid_under_roof(shown.roof(:brandl), notch_of(errand, shown))
}
