// Values that several files of tests begin from, or expect.
import ../rules/calendar { WeekIndex }
import ../rules/gift { Arrival, Loaves, Offer, Pair }
import ../story/spot { Person, Spot }
import ../town/errands { Errand }
import ../town/favors { Favor }
import ../town/households { Household }

// A test names a week by the date of its payday, and goes through the year by this list. The rules
// count weeks from 0 and the page from 1, so those numbers are left to the helpers.
pub const paydays: List<Text> = List.filled_by(52, index => calendar.date_text(index))

pub fn week_of(date: Str) -> WeekIndex { paydays.find(date) else panic("{date} isn't a payday") }

pub const every_week = "Every week from here"

pub const redrawn_words =
  "Her entry tells of the year as recorded. The figures are as you’ve redrawn it."

// Everything that can have a story in a week.
pub fn every_spot() -> List<Spot> {
  fixed: List<Spot> = [:sky, :roof, :shavings, :kitchen, :gate, :bakery]
  fixed
    + Person.all.map(it => Spot.person(it))
    + Errand.all.map(it => Spot.errand(it))
    + Favor.all.map(it => Spot.gift(:recorded(it)))
    + Household.all.map(it => Spot.neighbor(it))
}

pub fn offer_of(giver: Household, receiver: Household, loaves: Loaves, brought: Arrival) -> Offer {
  Offer { pair: Pair { giver, receiver }, loaves, brought }
}

// Five awnings over the Brandls and five over Mr Havel. In October, most of them overlap each other
// and a recorded one, and the rest are as small as can be. The Brandls give all that they can.
pub fn a_crowd_of_offers() -> List<Offer> {
  [
    offer_of(:lenz, :brandl, 4, 93), offer_of(:gorse, :brandl, 6, 89),
    offer_of(:tull, :brandl, 1, 97), offer_of(:sabo, :brandl, 1, 167),
    offer_of(:havel, :brandl, 1, 99), offer_of(:lenz, :havel, 4, 122),
    offer_of(:gorse, :havel, 1, 167), offer_of(:tull, :havel, 1, 163),
    offer_of(:sabo, :havel, 2, 125), offer_of(:brandl, :havel, 99, 45),
  ]
}
