// What the margin says about each part of a week. The notes are Ilka's, and every figure in the
// facts is read from the same roofs that are drawn.
import ../rules/calendar { date_text, hours_per_week }
import ../rules/week { Week }
import ../town/households { Household }
import ./diary
import ./figures

pub data Story { heading: Text, note: Text, facts: Text }

pub fn of_week(week: Week) -> Story {
  prices = week.roof(:brandl).prices
  (opening, closing) = (prices.at(0).with_commas(), prices.at(hours_per_week).with_commas())
  change = if opening == closing {
    "stays at {opening}"
  } else {
    "goes from {opening} to {closing}"
  }

  Story {
    heading: "Ilka Brandl’s diary, {date_text(week.index)}",
    note: diary.entry(week.index),
    facts: "A loaf {change} drells. {shelter(week, :brandl)}",
  }
}

fn shelter(week: Week, household: Household) -> Text {
  reach = week.roof(household).reach()
  gap = hours_per_week - reach
  helped = week.covers(household).count(cover => cover is :awning(_))
  roof = "The roof {figures.reach_text(reach)}"
  if gap == 0 { return "{roof}." }
  short = "{roof}, {gap.with_noun("hour", "hours")} short."
  if helped == 0 { short } else { "{short} Neighbors cover {helped} of them." }
}
