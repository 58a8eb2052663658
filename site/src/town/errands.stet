// The Brandls' shopping. It's the same every week, so any two of their roofs can be compared.
import ../rules/calendar { Hour, WeekIndex }
import ./seasons { season_of }

pub table Good | label: Str {
  bread        | "bread"
  groceries    | "groceries"
  meat         | "meat"
  milk         | "milk"
  coal         | "coal"
  oil          | "lamp oil"
  soap         | "soap"
  herring      | "herring"
}

// `loaves` is what an errand costs, in loaves at that hour's price.
pub table Errand  | good: Good | loaves: Size | usual_hour: Hour {
  payday_bread    | :bread     | 4            | 6
  market          | :groceries | 7            | 21
  butcher         | :meat      | 5            | 29
  sunday_milk     | :milk      | 2            | 45
  coal_yard       | :coal      | 8            | 68
  monday_bread    | :bread     | 3            | 77
  lamp_oil        | :oil       | 2            | 93
  soap            | :soap      | 2            | 102
  wednesday_bread | :bread     | 3            | 116
  greengrocer     | :groceries | 3            | 125
  thursday_milk   | :milk      | 2            | 140
  fishmonger      | :herring   | 3            | 149
  last_bread      | :bread     | 2            | 163
}

// While prices run away, Ilka meets the pay at the factory gate and runs it to the baker.
pub fn Errand.hour_in(self, week: WeekIndex) -> Hour {
  if self == :payday_bread and season_of(week) == :runaway { 1 } else { @usual_hour }
}

expect Errand.all.sum(errand => errand.loaves) == 46
