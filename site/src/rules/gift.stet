// What one household can give another.
import ../town/favors { Favor }
import ../town/households { Household }
import ./calendar { Hour }

// It names one gift in a week, and all of its like in the year.
pub type Gift = recorded(Favor)

pub fn Gift.giver(self) -> Household {
  match self {
    :recorded(favor) => favor.giver
  }
}

pub fn Gift.receiver(self) -> Household {
  claim result != @giver()

  match self {
    :recorded(favor) => favor.receiver
  }
}

// The hour at which it comes out of its giver's roof.
pub fn Gift.bought(self) -> Hour {
  match self {
    :recorded(favor) => favor.bought
  }
}

pub fn Gift.involves(self, household: Household) -> Bool {
  household == @giver() or household == @receiver()
}

pub fn Gift.name(self) -> Text {
  match self {
    :recorded(favor) => favor.name
  }
}
