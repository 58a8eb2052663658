// What the page says when a penciled gift can't be all that was asked, undoes a move or is
// repeated.
import ../rules/calendar { WeekIndex, date_text, hour_text }
import ../rules/gift { Gift, Pair }
import ../rules/revision { Revision }
import ../rules/tally { Unit }
import ../rules/year { Repeat, Year }
import ../town/errands { Errand }
import ../town/households { Household }
import ./figures

pub fn loaves_text(loaves: Int) -> Text { loaves.with_noun("loaf", "loaves") }

pub fn most_loaves_text(revision: Revision, pair: Pair) -> Text {
  others = revision.unmoved.awnings()
    .map(awning => awning.gift)
    .filter(gift => gift.giver() == pair.giver and gift != :penciled(pair))
  reason = if others.is_empty() {
    "the wage will buy no more"
  } else {
    "{listed(others.map(mention))} must still be paid for"
  }

  match revision.most_loaves(pair) {
    0 => "No gift is made. {pair.giver.title} can’t spare a loaf, since {reason}."
    most => "{pair.giver.title} can give at most {loaves_text(most)}, since {reason}."
  }
}

fn mention(gift: Gift) -> Text {
  match gift {
    :recorded(favor) => "the {favor.name}"
    :penciled(pair) => "the gift to {pair.receiver.mid_sentence()}"
  }
}

pub fn returned_text(revision: Revision, errands: [Errand]) -> Text {
  undone = if errands.size == 1 { "one of your moves" } else { "{errands.size} of your moves" }
  "The gift leaves too little for {undone}, so {returns_text(revision, errands)}."
}

fn returns_text(revision: Revision, errands: [Errand]) -> Text {
  listed(errands.map(errand => {
    "the {errand.good.label} went back to {hour_text(revision.recorded_hour(errand))}"
  }))
}

// The weeks, the amount and the hours after the press are read from the year as it stands.
pub fn report(year: Year, index: WeekIndex, done: Repeat, unit: Unit) -> List<Text> {
  Pair { giver, receiver } = done.wanted.pair
  copies = year.copies_after(index, done.wanted, unit)
  weeks = copies.weeks.with_noun("later week now has", "later weeks now have")
  var lines: List<Text> = [
    "{weeks} {giver.possessive()} gift to {receiver.mid_sentence()}, "
      + "{figures.with_unit(copies.amount, unit)} in all.",
    "Wet hours in all later weeks:",
    change_text(giver, done.giver_was_wet, year.wet_hours_after(index, giver)),
    change_text(receiver, done.receiver_was_wet, year.wet_hours_after(index, receiver)),
  ]

  who = giver.mid_sentence()
  if copies.short > 0 {
    lines.push(
      "In {weeks_text(copies.short)} it stops short of {loaves_text(done.wanted.loaves)}, "
        + "since {who} can spare no more."
    )
  }

  if copies.missing > 0 {
    lines.push("In {weeks_text(copies.missing)} it isn’t made, since {who} can’t spare a loaf.")
  }

  for revision in year.revisions {
    errands = done.returned[revision.unmoved.index]
    if errands.is_empty() { continue }
    date = date_text(revision.unmoved.index)
    lines.push("In the week of {date} it leaves too little, so {returns_text(revision, errands)}.")
  }

  lines
}

fn weeks_text(weeks: Int) -> Text { weeks.with_noun("week", "weeks") }

fn change_text(household: Household, before: Int, after: Int) -> Text {
  "{household.title}: from {before.with_commas()} to {after.with_commas()}"
}

fn listed(items: [Text]) -> Text {
  last = items.size - 1
  if last == 0 { items[0] } else { "{items[..last].join(", ")} and {items[last]}" }
}

expect listed(["a"]) == "a" and listed(["a", "b", "c"]) == "a, b and c"
