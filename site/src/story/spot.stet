// The parts of a drawing that have a story.
import ../rules/calendar { WeekIndex }
import ../rules/gift { Gift }
import ../town/errands { Errand }
import ../town/households { Household }

pub table Person | title: Str {
  anton          | "Anton, who fires the enamel"
  ilka           | "Ilka, who keeps the book"
  mira           | "Mira, ten"
  pim            | "Pim, six"
  cat            | "The Minister of Finance"
}

pub type Spot =
  | sky
  | roof
  | shavings
  | kitchen
  | gate
  | bakery
  | person(Person)
  | errand(Errand)
  | gift(Gift)
  | neighbor(Household)
  | house(WeekIndex)

// Whether the story changes as the pointer moves along the week.
pub fn Spot.follows_the_hour(self) -> Bool { self is :sky | :roof | :shavings | :kitchen }
