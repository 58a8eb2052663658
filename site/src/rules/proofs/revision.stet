// Lemmas on what a moved errand costs, and on what a penciled gift leaves alone.
part of revision

pub proof fn moved_is_paid(revision: Revision, errand: Errand) {
  require revision.redrawn.moves.has(errand)
  claim is_paid_at(errand, revision.redrawn, revision.hour(errand))

  no_roof_is_worse(revision, :brandl)
  paid_at_its_hour(errand, revision.redrawn, revision.hour(errand))
}

spec fn is_paid_at(errand: Errand, shown: Week, hour: Hour) -> Bool {
  shown.roof(:brandl).notch_for(:errand(errand)) is some(notch)
    and notch.depth(:banknotes) == errand.loaves * shown.roof(:brandl).prices.at(hour)
}

proof fn paid_at_its_hour(errand: Errand, shown: Week, hour: Hour) {
  require hour == (shown.moves.get(errand) else errand.hour_in(shown.index))
  require hour < shown.roof(:brandl).reach()
  claim is_paid_at(errand, shown, hour)

  week.errand_is_found(shown, errand)
  roof.paid_under_roof(shown.roof(:brandl), notch_of(errand, shown))
}

proof fn offer_takes_spare(revision: Revision, tried: Week, offer: Offer, giver: Household) {
  require tried.index == revision.unmoved.index and tried.moves.is_empty()
  require tried.offers == with_offer(revision.unmoved.offers, offer)
  claim (tried.spare(giver) >= 0)
    == (giver != offer.pair.giver or offer.loaves <= revision.most_loaves(offer.pair))

  was = revision.unmoved
  more = if giver == offer.pair.giver {
    offer.loaves - (was.offer(offer.pair)?.loaves else 0)
  } else {
    0
  }

  prove week.penciled_loaves(giver, tried.offers) == week.penciled_loaves(giver, was.offers) + more
  week.spare_differs_by_gifts(tried, was, giver)
}

proof fn rubbing_out_lessens(offers: [Offer], pair: Pair, giver: Household) {
  spec left = week.penciled_loaves(giver, offers.filter(offer => offer.pair != pair))
  claim left <= week.penciled_loaves(giver, offers)
  claim if giver != pair.giver { left == week.penciled_loaves(giver, offers) }

  if offers.size > 0 { rubbing_out_lessens(offers[1..], pair, giver) }
}

proof fn rubbing_out_is_affordable(revision: Revision, left: Week, pair: Pair, giver: Household) {
  require left.index == revision.unmoved.index and left.moves.is_empty()
  require left.offers == revision.unmoved.offers.filter(offer => offer.pair != pair)
  claim left.spare(giver) >= 0

  rubbing_out_lessens(revision.unmoved.offers, pair, giver)
  week.spare_differs_by_gifts(left, revision.unmoved, giver)
}

// Someone else's gift doesn't change which moves the Brandls are allowed.
proof fn moves_stay(revision: Revision, without: Revision, pair: Pair) {
  require without.is_after_rubbing_out(revision, pair) and pair.giver != :brandl
  claim every errand: Errand { without.hour(errand) == revision.hour(errand) }

  (was, now) = (revision.unmoved.roof(:brandl), without.unmoved.roof(:brandl))
  rubbing_out_lessens(revision.unmoved.offers, pair, :brandl)
  week.opens_as_recorded(revision.unmoved, :brandl)
  week.opens_as_recorded(without.unmoved, :brandl)
  prove every hour: Hour { now.due_at(hour) == was.due_at(hour) } by {
    week.due_differs_by_gifts(revision.unmoved, without.unmoved, :brandl, hour)
  }

  prove now.notes_at(now.reach()) == was.notes_at(now.reach())
  prove now.notes_at(was.reach()) == was.notes_at(was.reach())
  prove now.reach() == was.reach()
}

proof fn others_keep_their_roofs(
  revision: Revision,
  without: Revision,
  pair: Pair,
  household: Household,
  hour: Hour,
) {
  require without.is_after_rubbing_out(revision, pair) and household != pair.giver
  claim without.redrawn.roof(household).notes_at(hour)
    == revision.redrawn.roof(household).notes_at(hour)

  if household == :brandl { moves_stay(revision, without, pair) }
  rubbing_out_lessens(revision.redrawn.offers, pair, household)
  week.opens_as_recorded(revision.redrawn, household)
  week.opens_as_recorded(without.redrawn, household)
  week.due_differs_by_gifts(revision.redrawn, without.redrawn, household, hour)
}

proof fn other_gifts_stay(
  revision: Revision,
  without: Revision,
  pair: Pair,
  gift: Gift,
  hour: Hour,
) {
  require without.is_after_rubbing_out(revision, pair)
  require without.redrawn.awning(gift) is some(awning) and awning.is_up_at(hour)
  claim revision.redrawn.awning(gift) is some(kept) and kept.is_up_at(hour)

  week.only_promises_shelter(without.redrawn, gift)
  if gift is :penciled(other) {
    prove without.redrawn.offer(other) is some(offer) and revision.redrawn.offers.has(offer)
    prove revision.redrawn.offer(other) == without.redrawn.offer(other)
  }

  every_gift_is_paid(without, gift)
  every_gift_is_paid(revision, gift)
}

proof fn one_offer_changes(offers: [Offer], made: Offer) {
  require offers.all_distinct(offer => offer.pair)
  claim with_offer(offers, made).filter(offer => offer.pair != made.pair)
    == offers.filter(offer => offer.pair != made.pair)
  claim every offer in with_offer(offers, made) { offer.pair != made.pair or offer == made }
}

pub proof fn awning_is_all_its_loaves(revision: Revision, pair: Pair, unit: Unit) {
  spec shown = revision.redrawn
  spec per_loaf = if unit == :bread { slices_per_loaf } else { records.friday_prices[shown.index] }
  claim (shown.awning(:penciled(pair))?.notch.depth(unit) else 0)
    == shown.loaves_promised(:penciled(pair)) * per_loaf

  week.opens_as_recorded(shown, pair.giver)
  if shown.offer(pair) is not none { every_gift_is_paid(revision, :penciled(pair)) }
}
