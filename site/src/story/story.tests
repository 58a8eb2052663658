import ../drawing/lettering { can_write }
import ../rules/revision { Revision }
import ../rules/year { Year }
import ../testing/fixtures { every_spot, offer_of, paydays, week_of }
import ../testing/plain_book { PlainWeek }
import ../town/favors { Favor }

test "everything that's drawn has a story, in letters that the alphabet has" {
  revision = Revision(each(0..52))
  week = revision.unmoved
  expect can_write(diary.entry(week.index))
  for spot in every_spot() {
    if spot is :gift(:recorded(favor)) and week.awning(:recorded(favor)) is none { continue }
    for day in 0..=7 {
      told = of_spot(revision, spot, calendar.first_hour_of(day), :bread)
      expect told is some(story) and can_write(story.note)
    }
  }
}

fn expect_gift_stories(revision: Revision, plain: PlainWeek) {
  for gift in plain.gifts {
    favor = gift.favor
    hours = match (plain.hours_needed(gift), gift.hours() - plain.hours_needed(gift)) {
      (needed, 0) => "{needed} hours"
      (0, roofed) => "no hours, since all {roofed} fall under the roof"
      (needed, roofed) => "{needed.with_noun("hour", "hours")}, with {roofed} more under the roof"
    }

    for unit in Unit.all {
      expect of_spot(revision, :gift(:recorded(favor)), none, unit)?.facts
        == "{with_unit(gift.amount(unit), unit)} come out of {favor.giver.possessive()} roof "
          + "on {hour_text(favor.bought)}, "
          + "and cover {favor.receiver.possessive()} table for {hours}."
    }
  }
}

fn expect_neighbor_stories(revision: Revision, plain: PlainWeek) {
  for household in Household.all {
    facts = of_spot(revision, :neighbor(household), none, :bread)?.facts else ""
    gap = 168 - plain.reach(household)
    helped = gap - plain.wet_hours(household).size
    expect (facts == "The roof holds until payday.") == (gap == 0)
    expect facts.contains(", {gap} hour") == (gap > 0)
    expect facts.ends_with("Neighbors cover {helped} of them.") == (helped > 0)
  }
}

test "every gift's story names its giver, its size and its hours" {
  index = each(0..52)
  expect_gift_stories(Revision(index), PlainWeek(index))
}

test "every neighbor's story says how short their own roof fell" {
  index = each(0..52)
  expect_neighbor_stories(Revision(index), PlainWeek(index))
}

test "as any week's roof grows, the neighbors are credited with just the hours beyond it" {
  index = each(0..52)
  var revision = Revision(index), drags = List<(Errand, Hour)>()
  for errand in Errand.all {
    revision.move(errand, 0)
    drags.push((errand, 0))
    plain = plain_book.dragged(index, drags)
    expect_gift_stories(revision, plain)
    expect_neighbor_stories(revision, plain)
  }
}

test "nobody is given oranges on 19 January, or a stranger's bread on 19 October" {
  expect Week(week_of("19 January")).awnings().is_empty()
  expect not diary.entry(week_of("19 January")).contains("brought the children oranges")
  expect not diary.entry(week_of("19 October")).contains("gave me")
  expect not notes.household(:havel).contains("presents")
}

// No test can understand a note, so this goes by the ways that Ilka has of saying it.
fn tells_of_giving(note: Str) -> Bool {
  var plain = note.lower_ascii()
  for idiom in ["given up", "gave out", "brought the pay", "took the pram"] {
    plain = plain.replace(idiom, "")
  }

  [
    "give", "gave", "gift", "present", "bring", "brought", "took", "sent", "lent", "share", "treat",
    "came up with", "came down with", "drop", "on the step", "we left",
  ].any(words => " {plain}".contains(" {words}"))
}

fn names(note: Str, favor: Favor) -> Bool {
  thing = if favor == :medicine { "syrup" } else { favor.name }
  note.lower_ascii().contains(thing)
    and [favor.giver, favor.receiver].all(who => who == :brandl or note.contains(who.title))
}

// A favor's own note is left out, since it's only told where that favor is drawn.
test "a note that tells of giving names a gift that's charted in its week" {
  weeks = Year().weeks()
  var uncharted = List<Text>()
  for index in 0..52 {
    (revision, gifts) = (Revision(index), PlainWeek(index).gifts)
    var stories: List<Story> = [of_week(weeks, index, :bread)]
    for spot in every_spot().filter(it => it is not :gift(_)) {
      for day in 0..=7 {
        stories.push(
          of_spot(revision, spot, calendar.first_hour_of(day), :bread) else panic("untold")
        )
      }
    }

    for story in stories {
      if not tells_of_giving(story.note) or uncharted.has(story.note) { continue }
      if not gifts.any(gift => names(story.note, gift.favor)) { uncharted.push(story.note) }
    }
  }

  expect uncharted == []
}

fn given_away(date: Str, giver: Household) -> Revision {
  var revision = Revision(week_of(date))
  revision.pencil(offer_of(giver, if giver == :havel { :brandl } else { :havel }, 99, 0))
  revision
}

test "whoever gives all that they can, every story is told in letters that the alphabet has" {
  date = each("5 January", "11 May", "12 October", "28 December")
  revision = given_away(date, each(Household.all))
  gift = Spot.gift(:penciled(revision.redrawn.offers[0].pair))
  for spot in every_spot().filter(it => it is not :gift(_)) + [gift] {
    for day in 0..=7 {
      told = of_spot(revision, spot, calendar.first_hour_of(day), :bread)
      expect told is some(story) and can_write(story.note)
    }
  }
}

fn note_at(revision: Revision, spot: Spot, hour: Hour = 0) -> Text {
  of_spot(revision, spot, hour, :bread)?.note else panic("untold")
}

test "each wet day has its own note, and only the last says that it's a few hours more" {
  revision = given_away("5 January", :brandl)
  told = [6, 24, 48, 72, 96, 120, 144, 160].map(hour => note_at(revision, :kitchen, hour: hour))
  expect Set.of(told).size == 8 and told.find_where(it => it.contains("few hours more")) == 7
  expect told[0].starts_with("Payday") and told[2].starts_with("Sunday")
  expect note_at(given_away("12 October", :brandl), :kitchen, hour: 24)
    .starts_with("Saturday, and nothing")
}

test "under a roof that ends on payday, no note has money, coal or a dry corner" {
  revision = given_away(each(paydays), :brandl)
  if revision.redrawn.roof(:brandl).reach() > 12 { return }
  spots = every_spot().filter(it => it is :roof | :person(_) | :errand(:coal_yard))
  for note in spots.map(spot => note_at(revision, spot, hour: 24)) {
    expect not ["in the morning", "lives in", "bundled", "dry end", "bucket"].any(
      it => note.contains(it)
    )
  }
}

test "if the wage was given before any could spoil, the shavings' note says so" {
  expect note_at(given_away("5 January", :brandl), :shavings, hour: 100) == notes.no_shavings
  expect note_at(given_away("16 November", :brandl), :shavings, hour: 100)
    == notes.shavings(:runaway)
}
