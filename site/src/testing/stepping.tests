// Takes the plain book's steps in the real rules, so that the two can be compared.
import ../rules/calendar { WeekIndex }
import ../rules/year { Year }
import ./plain_book { Step }

pub fn take_step(edit year: Year, index: WeekIndex, step: Step) {
  match step {
    :drag(errand, hour) => year.move(index, errand, hour)
    :pencil(wanted) => year.pencil(index, wanted)
    :rub_out(pair) => year.rub_out(index, pair)
    :put_back => year.put_back(index)
  }
}
