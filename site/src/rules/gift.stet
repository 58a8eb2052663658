// What one household can give another.
import ../town/favors { Favor }
import ../town/households { Household }
import ./calendar { Hour, hours_per_week }

pub data Pair { giver: Household, receiver: Household } where giver != receiver

// It names one gift in a week, and all of its like in the year.
pub type Gift = recorded(Favor) | penciled(Pair)

pub type Loaves = Int where it >= 1

// Any hour from payday noon to next Friday 11 am.
pub type Arrival = Int where 0 <= it < hours_per_week

// What the reader has penciled in for a pair, in one week.
pub data Offer { key pair: Pair, loaves: Loaves, brought: Arrival }

pub fn Gift.giver(self) -> Household {
  match self {
    :recorded(favor) => favor.giver
    :penciled(pair) => pair.giver
  }
}

pub fn Gift.receiver(self) -> Household {
  claim result != @giver()

  match self {
    :recorded(favor) => favor.receiver
    :penciled(pair) => pair.receiver
  }
}

// The hour at which it comes out of its giver's roof.
pub fn Gift.bought(self) -> Hour {
  match self {
    :recorded(favor) => favor.bought
    :penciled(_) => 0
  }
}

pub fn Gift.involves(self, household: Household) -> Bool {
  household == @giver() or household == @receiver()
}

pub fn Gift.name(self) -> Text {
  match self {
    :recorded(favor) => favor.name
    :penciled(pair) => "{pair.giver.name}-to-{pair.receiver.name}"
  }
}

pub fn Gift.is_penciled(self) -> Bool { self is :penciled(_) }

pub fn Gift.title(self) -> Str {
  if @is_penciled() { "Your gift" } else { "A gift" }
}
