// A week with its penciled gifts, beside the same week with some of the Brandls' errands run
// earlier.
import ../town/errands { Errand }
import ../town/households { Household }
import ../town/records
import ./calendar { Hour, WeekIndex, hours_per_week }
import ./gift { Gift, Loaves, Offer, Pair }
import ./purse { slices_per_loaf }
import ./roof { Notch }
import ./tally { Unit }
import ./week { Week }

part proofs/revision

pub type Revision { pub readonly unmoved: Week, pub readonly redrawn: Week }
  // The two differ only by the moves.
  claim @redrawn.index == @unmoved.index and @unmoved.moves.is_empty()
  claim @redrawn.offers == @unmoved.offers
  // Nobody gives more than they can pay for, with the shopping at its recorded hours.
  claim every giver: Household { @unmoved.spare(giver) >= 0 }
  // Each move is judged by the unmoved week, and not by the other moves.
  claim every errand, hour in @redrawn.moves { @unmoved.allows_move(errand, hour) }

pub fn Revision.new(index: WeekIndex) -> Revision {
  claim result.unmoved.index == index and not result.redrawn.is_changed()

  unmoved = Week(index)
  for giver in Household.all {
    if unmoved.spare_notes(giver) < 0 {
      panic("the town's records have a gift that isn't paid for")
    }
  }

  Revision { unmoved, redrawn: unmoved }
}

pub fn Revision.has_moves(self) -> Bool { not @redrawn.moves.is_empty() }

// An errand can move to this hour or any before it.
pub fn Revision.latest_move(self, errand: Errand) -> Hour? {
  claim every hour: Hour {
    @unmoved.allows_move(errand, hour) == (result is some(latest) and hour <= latest)
  }

  (roof, was) = (@unmoved.roof(:brandl), @recorded_hour(errand))
  if was > roof.reach() { return none }
  if was < roof.reach() { return was - 1 }
  shortfall = roof.shortfall(was)
  for hour in reverse 0..was {
    if errand.loaves * (roof.prices.at(was) - roof.prices.at(hour)) > shortfall { return hour }
  }

  none
}

pub fn Revision.can_move(self, errand: Errand) -> Bool {
  claim result == @unmoved.allows_move(errand, 0)
  claim if @unmoved.roof(:brandl).notes_at(@recorded_hour(errand)) > 0 { result }

  @latest_move(errand) is not none
}

pub fn Revision.recorded_hour(self, errand: Errand) -> Hour { errand.hour_in(@unmoved.index) }

pub fn Revision.hour(self, errand: Errand) -> Hour {
  @redrawn.moves.get(errand) else @recorded_hour(errand)
}

// The hour that a key asks for. A short step on from the latest move would only land there again.
pub fn Revision.hour_after_step(self, errand: Errand, hours: Int) -> Int {
  if hours > 0 and @latest_move(errand) == @hour(errand) { return @recorded_hour(errand) }
  @hour(errand) + hours
}

// The errand stops at payday if `wanted` is too early, and at its recorded hour if it's too late.
// Between its latest move and its recorded hour, it lands on the latest move.
pub spec fn Revision.is_after_move(self, before: Revision, errand: Errand, wanted: Int) -> Bool {
  was = before.recorded_hour(errand)
  stop = match before.latest_move(errand) {
    some(latest) if wanted < was => max(0, min(wanted, latest))
    else => was
  }

  @hour(errand) == stop
    and every other: Errand { other == errand or @hour(other) == before.hour(other) }
}

pub fn Revision.move(edit self, errand: Errand, wanted: Int) {
  claim identical(@unmoved, old @unmoved)
  claim @is_after_move(old self, errand, wanted)

  latest = @latest_move(errand) else return
  was = @recorded_hour(errand)
  hour = if wanted < was { wanted.clamp(0, latest) } else { was }
  if hour == @hour(errand) { return }
  var moves = copy @redrawn.moves
  if hour == was { _ = moves.swap_remove(errand) } else { moves[errand] = hour }

  @redrawn = Week(@unmoved.index, offers: @unmoved.offers, moves: moves)
}

pub fn Revision.put_back(edit self) {
  claim identical(@unmoved, old @unmoved) and not @has_moves()

  @redrawn = @unmoved
}

// The most loaves that the pair's gift can be, counting any that it has already.
pub fn Revision.most_loaves(self, pair: Pair) -> Int {
  claim result >= (@unmoved.offer(pair)?.loaves else 0)

  more = @unmoved.spare_notes(pair.giver) / @unmoved.roof(pair.giver).prices.at(0)
  (@unmoved.offer(pair)?.loaves else 0) + more
}

// A new gift goes last, and one that's changed keeps its place.
pub spec fn with_offer(offers: [Offer], offer: Offer) -> [Offer] {
  match offers.find_where(it => it.pair == offer.pair) {
    some(place) => offers.with_item_at(place, offer)
    none => offers + [offer]
  }
}

// The gift stops at the most loaves, and isn't made if that's none.
pub spec fn Revision.is_after_penciling(self, before: Revision, wanted: Offer) -> Bool {
  most = before.most_loaves(wanted.pair)
  if most == 0 { return identical(self, before) }
  made = Offer { ..wanted, loaves: min(wanted.loaves, most) }
  @keeps_allowed_moves(before) and @unmoved.offers == with_offer(before.unmoved.offers, made)
}

pub spec fn Revision.is_after_rubbing_out(self, before: Revision, pair: Pair) -> Bool {
  @keeps_allowed_moves(before)
    and @unmoved.offers == before.unmoved.offers.filter(offer => offer.pair != pair)
}

// Each errand stays where it was if that's still allowed, and otherwise is at its recorded hour.
pub spec fn Revision.keeps_allowed_moves(self, before: Revision) -> Bool {
  @unmoved.index == before.unmoved.index and every errand: Errand {
    @hour(errand)
      == if @unmoved.allows_move(errand, before.hour(errand)) {
        before.hour(errand)
      } else {
        @recorded_hour(errand)
      }
  }
}

pub spec fn Revision.keeps_other_gifts(self, before: Revision, pair: Pair) -> Bool {
  @redrawn.offers.filter(offer => offer.pair != pair)
    == before.redrawn.offers.filter(offer => offer.pair != pair)
}

// If the pair has a gift, it comes at the wanted hour, and isn't more than the wanted loaves.
pub spec fn Revision.has_at_most(self, wanted: Offer) -> Bool {
  every offer in @redrawn.offers {
    if offer.pair == wanted.pair {
      offer.brought == wanted.brought and offer.loaves <= wanted.loaves
    }
  }
}

pub fn Revision.pencil(edit self, wanted: Offer) {
  claim @is_after_penciling(old self, wanted)
  claim @keeps_other_gifts(old self, wanted.pair) and @has_at_most(wanted)

  most = Loaves.of(@most_loaves(wanted.pair)) else return
  made = Offer { ..wanted, loaves: min(wanted.loaves, most) }
  proof one_offer_changes(@unmoved.offers, made)
  var offers = copy @unmoved.offers
  match offers.find_where(it => it.pair == wanted.pair) {
    some(place) => offers[place] = made
    none => offers.push(made)
  }

  unmoved = Week(@unmoved.index, offers: offers)
  prove every giver: Household { unmoved.spare(giver) >= 0 } by {
    offer_takes_spare(self, unmoved, made, giver)
  }

  @redraw_from(unmoved)
}

pub fn Revision.rub_out(edit self, pair: Pair) {
  claim @is_after_rubbing_out(old self, pair)

  unmoved = Week(@unmoved.index, offers: @unmoved.offers.filter(offer => offer.pair != pair))
  prove every giver: Household { unmoved.spare(giver) >= 0 } by {
    rubbing_out_is_affordable(self, unmoved, pair, giver)
  }

  @redraw_from(unmoved)
}

fn Revision.redraw_from(edit self, unmoved: Week) {
  proved require unmoved.index == @unmoved.index and unmoved.moves.is_empty()
  proved require every giver: Household { unmoved.spare(giver) >= 0 }
  claim identical(@unmoved, unmoved) and @keeps_allowed_moves(old self)

  fresh = Revision { unmoved, redrawn: unmoved }
  var moves = copy @redrawn.moves
  moves.retain((errand, hour) => fresh.latest_move(errand) is some(latest) and hour <= latest)
  self = Revision { unmoved, redrawn: Week(unmoved.index, offers: unmoved.offers, moves: moves) }
}

// The week with the shopping as it now stands, and no penciled gifts.
pub fn Revision.unpenciled(self) -> Week {
  claim result.index == @redrawn.index and result.offers.is_empty()
  claim identical(result.moves, @redrawn.moves)

  Week(@redrawn.index, moves: @redrawn.moves)
}

// In bread, what no longer spoils. In banknotes, how much less the moved errands cost.
pub fn Revision.saving(self, unit: Unit) -> Int {
  claim result >= 0

  // Every slice that's said to be saved is on the table or in the purse.
  spec was = @unmoved.roof(:brandl).friday.bread
  spec now = @redrawn.roof(:brandl).friday.bread
  claim if unit == :bread { result == (now.spent + now.saved) - (was.spent + was.saved) }
  claim if unit == :banknotes {
    result == @redrawn.moves.keys().sum(errand => @discount(errand))
  }

  proof no_roof_is_worse(self, :brandl)
  match unit {
    :bread => spoiled(@unmoved) - spoiled(@redrawn)
    :banknotes => @redrawn.moves.keys().sum(errand => @notes_saved_on(errand))
  }
}

// It compares whole purchases, even if the unmoved week could only pay for a part.
fn Revision.notes_saved_on(self, errand: Errand) -> Int {
  claim result == @discount(errand) and result >= 0

  proof week.errand_is_found(@unmoved, errand)
  proof week.errand_is_found(@redrawn, errand)
  notch_of(errand, @unmoved).cost() - notch_of(errand, @redrawn).cost()
}

fn notch_of(errand: Errand, week: Week) -> Notch {
  week.roof(:brandl).notch_for(:errand(errand)) else panic("every errand is on each week's list")
}

// What an errand's loaves rose by, between its new hour and its recorded one.
spec fn Revision.discount(self, errand: Errand) -> Int {
  prices = @unmoved.roof(:brandl).prices
  errand.loaves * (prices.at(@recorded_hour(errand)) - prices.at(@hour(errand)))
}

fn spoiled(week: Week) -> Int { week.roof(:brandl).friday.bread.spoiled }

pub fn Revision.hours_gained(self) -> Int {
  claim result >= 0
  claim @unmoved.roof(:brandl).reach() + result == @redrawn.roof(:brandl).reach()

  proof no_roof_is_worse(self, :brandl)
  @redrawn.roof(:brandl).reach() - @unmoved.roof(:brandl).reach()
}

// Buying earlier never hurts. These three hold of any week that the page can show.
pub proof fn no_roof_is_worse(revision: Revision, household: Household) {
  spec was = revision.unmoved.roof(household)
  spec now = revision.redrawn.roof(household)
  claim now.reach() >= was.reach()
  claim now.friday.notes.saved >= was.friday.notes.saved
  claim now.friday.bread.spent >= was.friday.bread.spent
  claim now.friday.bread.spoiled <= was.friday.bread.spoiled

  week.roofs_compare(revision.redrawn, revision.unmoved, household)
}

pub proof fn no_gift_shrinks(revision: Revision, gift: Gift) {
  claim if revision.unmoved.awning(gift) is some(was) {
    revision.redrawn.awning(gift) is some(now)
      and now.notch.depth(:bread) >= was.notch.depth(:bread)
  }

  week.gifts_compare(revision.redrawn, revision.unmoved, gift)
}

pub proof fn nobody_gets_wetter(revision: Revision, household: Household, hour: Hour) {
  require hour < hours_per_week
  claim if revision.redrawn.is_wet(household, hour) { revision.unmoved.is_wet(household, hour) }

  no_roof_is_worse(revision, household)
  prove every gift: Gift {
    if revision.unmoved.shelters(gift, household, hour) {
      revision.redrawn.shelters(gift, household, hour)
    }
  } by {
    no_gift_shrinks(revision, gift)
  }
}

// Every gift is paid in full out of its giver's roof, whatever is penciled, moved or rubbed out.
pub proof fn every_gift_is_paid(revision: Revision, gift: Gift) {
  require revision.redrawn.loaves_promised(gift) > 0
  claim revision.redrawn.keeps_promise(gift)

  week.gift_is_paid(revision.unmoved, gift)
  no_gift_shrinks(revision, gift)
  week.whole_gift_shelters(revision.redrawn, gift)
}

// A gift only stops where it has to. With any more loaves, one of its giver's would go unpaid.
pub proof fn more_would_go_unpaid(revision: Revision, offer: Offer, tried: Week) {
  require offer.loaves > revision.most_loaves(offer.pair)
  require tried.index == revision.unmoved.index and tried.moves.is_empty()
  require tried.offers == with_offer(revision.unmoved.offers, offer)
  claim any notch in tried.roof(offer.pair.giver).notches {
    notch.purchase.purpose is :gift(_) and not notch.is_paid_in_full()
  }

  offer_takes_spare(revision, tried, offer, offer.pair.giver)
  week.shortfall_hits_a_gift(tried, offer.pair.giver)
}

// A penciled gift makes nobody wetter but its giver. Anyone else would be as wet with it rubbed
// out.
pub proof fn only_the_giver_gets_wetter(
  revision: Revision,
  without: Revision,
  pair: Pair,
  household: Household,
  hour: Hour,
) {
  require without.is_after_rubbing_out(revision, pair) and household != pair.giver
  claim if revision.redrawn.is_wet(household, hour) { without.redrawn.is_wet(household, hour) }

  others_keep_their_roofs(revision, without, pair, household, hour)
  prove every gift: Gift {
    if without.redrawn.shelters(gift, household, hour) {
      revision.redrawn.shelters(gift, household, hour)
    }
  } by {
    other_gifts_stay(revision, without, pair, gift, hour)
  }
}
