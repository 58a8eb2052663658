// Helpers that read figures and shapes back from the page.
import test_tabs { BoundingBox, BrowserTab, css, open_blank_tab, open_tab, wait }
import ./plain_book { Step, Sums }
import ./rules/calendar { WeekIndex }
import ./rules/gift { Offer, Pair }
import ./rules/tally { Unit }
import ./rules/year { Year }
import ./story/spot { Person, Spot }
import ./town/errands { Errand }
import ./town/favors { Favor }
import ./town/households { Household }

// Everything that can have a story in a week.
pub fn every_spot() -> List<Spot> {
  fixed: List<Spot> = [:sky, :roof, :shavings, :kitchen, :gate, :bakery]
  fixed
    + Person.all.map(it => Spot.person(it))
    + Errand.all.map(it => Spot.errand(it))
    + Favor.all.map(it => Spot.gift(:recorded(it)))
    + Household.all.map(it => Spot.neighbor(it))
}

pub fn take_step(edit year: Year, index: WeekIndex, step: Step) {
  match step {
    :drag(errand, hour) => year.move(index, errand, hour)
    :pencil(wanted) => year.pencil(index, wanted)
    :rub_out(pair) => year.rub_out(index, pair)
    :put_back => year.put_back(index)
  }
}

// Switches to a unit, without waiting for the roofs to swell frame by frame.
pub fn choose(tab: BrowserTab, unit: Unit) {
  tab.set_reduced_motion(true)
  tab.click(if unit == :bread { "Bread" } else { "Banknotes" })
}

// How the page should print an amount.
pub fn printed(amount: Int, unit: Unit) -> Text {
  if unit == :bread { "{(amount / 10).with_commas()}.{amount % 10}" } else { amount.with_commas() }
}

pub fn printed_sums(sums: Sums, unit: Unit) -> List<Text> {
  [sums.spent, sums.saved, sums.spoiled, sums.wage].map(amount => printed(amount, unit))
}

// Spent, saved, spoiled and the wage.
pub fn account(tab: BrowserTab) -> List<Text> { tab.texts(css("#account dd")) }

// The corners of a path that's made of straight lines.
pub fn corners(tab: BrowserTab, selector: Str) -> List<(F64, F64)> {
  outline(tab, selector).replace("M", "").replace("Z", "").split('L').list().map(corner => {
    (x, some(y)) = corner.cut(' ') else panic("{corner} isn't a point")
    (x.to_float() else panic("bad x"), y.to_float() else panic("bad y"))
  })
}

// How thick a shape is, at an x where it has corners.
pub fn thickness(tab: BrowserTab, selector: Str, x: F64) -> F64 {
  heights = corners(tab, selector).filter(it => it.0.is_near(x, 0.06)).map(it => it.1)
  (heights.max() else panic("no corner at {x}")) - (heights.min() else 0.0)
}

// Where an hour is in the week's drawing.
pub fn x_of(hour: F64) -> F64 { 136.0 + 4.5 * hour }

pub fn heading(tab: BrowserTab) -> Text { tab.texts(css("#story h2")).join("") }

// What's between the heading and the note.
pub fn preface(tab: BrowserTab) -> Text { tab.texts(css("#story h2 + p")).join("") }

pub const redrawn_words =
  "Her entry tells of the year as recorded. The figures are as you’ve redrawn it."

pub fn facts(tab: BrowserTab) -> Text { tab.texts(css("#story blockquote + p")).join("") }

pub fn outline(tab: BrowserTab, selector: Str) -> Text {
  tab.attribute(css(selector), "d") else panic("{selector} isn't a path")
}

pub fn note(tab: BrowserTab) -> Text { tab.texts(css("#story blockquote")).join("") }

pub fn offers(tab: BrowserTab) -> List<Text> { tab.texts(css("#offers span")) }

pub fn notices(tab: BrowserTab) -> List<Text> { tab.texts(css("#caveats p")) }

pub fn report(tab: BrowserTab) -> List<Text> { tab.texts(css("#report p")) }

pub fn verdict(tab: BrowserTab) -> Text { tab.texts(css("#what-if p")).join("") }

pub fn offers_on(tab: BrowserTab, date: Str) -> List<Text> {
  turn_to(tab, date)
  offers(tab)
}

pub fn open_window(width: Int, height: Int) -> (BrowserTab, BoundingBox) {
  tab = open_blank_tab()

  // A touch screen has larger buttons, which leave less room.
  tab.add_touch_screen()
  tab.resize(width, height)
  tab.visit("/")
  wait(1s)
  (tab, BoundingBox { x: 0.0, y: 0.0, width: F64(width), height: F64(height) })
}

pub fn open_week(date: Str) -> BrowserTab {
  tab = open_tab("/")
  turn_to(tab, date)
  tab
}

pub fn turn_to(tab: BrowserTab, date: Str) {
  dates = List.filled_by(52, index => calendar.date_text(index))
  tab.type("Week", "{(dates.find(date) else panic("{date} isn't a payday")) + 1}")
}

// Chooses a pair on the pad, and pencils in their gift unless it's there already.
pub fn pencil(tab: BrowserTab, giver: Household, receiver: Household) {
  if tab.is_visible("Pencil in a gift") { tab.click("Pencil in a gift") }
  tab.type("Giver", giver.name)
  tab.type("Receiver", receiver.name)
  if tab.is_visible("Pencil it in") { tab.click("Pencil it in") }
}

pub fn pencil_in_may(tab: BrowserTab) {
  turn_to(tab, "11 May")
  for button in ["Pencil in a gift", "Pencil it in"] {
    tab.tap(button)
    wait(1s)
  }
}

pub fn ask_for(tab: BrowserTab, loaves: Int) {
  tab.type("Loaves", "{loaves}")
  tab.press("enter")
}

pub fn give(tab: BrowserTab, giver: Household, receiver: Household, loaves: Int, brought: Int) {
  pencil(tab, giver, receiver)
  ask_for(tab, loaves)
  tab.type("When it’s brought", "{brought}")
}

// Five awnings over the Brandls and five over Mr Havel. In October, most of them overlap each other
// and a recorded one, and the rest are as small as can be. The Brandls give all that they can.
pub fn a_crowd_of_offers() -> List<Offer> {
  wanted: List<(Household, Household, Int, Int)> = [
    (:lenz, :brandl, 4, 93), (:gorse, :brandl, 6, 89), (:tull, :brandl, 1, 97),
    (:sabo, :brandl, 1, 167), (:havel, :brandl, 1, 99), (:lenz, :havel, 4, 122),
    (:gorse, :havel, 1, 167), (:tull, :havel, 1, 163), (:sabo, :havel, 2, 125),
    (:brandl, :havel, 99, 45),
  ]

  wanted.map(((giver, receiver, loaves, brought)) => {
    Offer { pair: Pair { giver, receiver }, loaves, brought }
  })
}

pub fn open_crowded_week() -> BrowserTab {
  tab = open_tab("/")
  for offer in a_crowd_of_offers() {
    give(tab, offer.pair.giver, offer.pair.receiver, offer.loaves, offer.brought)
  }

  tab
}
