// Helpers that open the page, and do to it what a reader would.
import test_tabs { BoundingBox, BrowserTab, css, open_blank_tab, open_tab, wait }
import ../rules/tally { Unit }
import ../town/households { Household }
import ./fixtures { a_crowd_of_offers, week_of }
import ./reading { offers, x_of }

pub fn open_window(width: Int, height: Int) -> (BrowserTab, BoundingBox) {
  tab = open_blank_tab()

  // A touch screen has larger buttons, which leave less room.
  tab.add_touch_screen()
  tab.resize(width, height)
  tab.visit("/")
  wait(1s)
  (tab, BoundingBox { x: 0.0, y: 0.0, width: F64(width), height: F64(height) })
}

pub fn open_week(date: Str) -> BrowserTab {
  tab = open_tab("/")
  turn_to(tab, date)
  tab
}

pub fn open_street() -> BrowserTab {
  tab = open_tab("/")
  tab.click("Pull back")
  wait(1s)
  tab
}

pub fn open_crowded_week() -> BrowserTab {
  tab = open_tab("/")
  for offer in a_crowd_of_offers() {
    give(tab, offer.pair.giver, offer.pair.receiver, offer.loaves, offer.brought)
  }

  tab
}

pub fn turn_to(tab: BrowserTab, date: Str) { tab.type("Week", "{week_of(date) + 1}") }

pub fn offers_on(tab: BrowserTab, date: Str) -> List<Text> {
  turn_to(tab, date)
  offers(tab)
}

// Switches to a unit, without waiting for the roofs to swell frame by frame.
pub fn choose(tab: BrowserTab, unit: Unit) {
  tab.set_reduced_motion(true)
  tab.click(if unit == :bread { "Bread" } else { "Banknotes" })
}

// Chooses a pair on the pad, and pencils in their gift unless it's there already.
pub fn pencil(tab: BrowserTab, giver: Household, receiver: Household) {
  if tab.is_visible("Pencil in a gift") { tab.click("Pencil in a gift") }
  tab.type("Giver", giver.name)
  tab.type("Receiver", receiver.name)
  if tab.is_visible("Pencil it in") { tab.click("Pencil it in") }
}

pub fn pencil_in_may(tab: BrowserTab) {
  turn_to(tab, "11 May")
  for button in ["Pencil in a gift", "Pencil it in"] {
    tab.tap(button)
    wait(1s)
  }
}

pub fn ask_for(tab: BrowserTab, loaves: Int) {
  tab.type("Loaves", "{loaves}")
  tab.press("enter")
}

pub fn give(tab: BrowserTab, giver: Household, receiver: Household, loaves: Int, brought: Int) {
  pencil(tab, giver, receiver)
  ask_for(tab, loaves)
  tab.type("When it’s brought", "{brought}")
}

// Drags along one height in the week's drawing, from an hour to another, and keeps the button down.
pub fn hold(tab: BrowserTab, y: F64, from: F64, to: F64) {
  tab.point_at(css("#week"), x_of(from), y)
  tab.pointer_down()
  tab.point_at(css("#week"), x_of(to), y)
}
