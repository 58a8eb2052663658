// The Brandls' year as a table, for anyone who would like to check the sums.
import fields
import extra/data_table { column }
import ../desk
import ../rules/calendar { WeekIndex }
import ../rules/tally { Unit }
import ../rules/week { Week }
import ../story/figures

pub data Entry {
  week: WeekIndex,
  spent: Int,
  saved: Int,
  spoiled: Int,
  wage: Int,
  gifts: Int,
  rain: Int,
}

pub Entry is fields.Fields

fn entry_for(week: Week, unit: Unit) -> Entry {
  tally = week.roof(:brandl).friday.tally(unit)
  Entry {
    week: week.index,
    spent: tally.spent,
    saved: tally.saved,
    spoiled: tally.spoiled,
    wage: tally.wage,
    gifts: week.awnings_over(:brandl).sum(awning => awning.notch.depth(unit)),
    rain: week.wet_hours(:brandl),
  }
}

pub view AccountBook(on.open: WeekIndex) {
  live columns = [
    column("week", "Payday", width: 130),
    column("spent", "Spent", width: 172, numeric: true),
    column("saved", "+ Saved", width: 172, numeric: true),
    column("spoiled", "+ Spoiled", width: 172, numeric: true),
    column("wage", "= Wage", width: 172, numeric: true),
    column("gifts", "Received", width: 172, numeric: true),
    column("rain", "Wet hours", numeric: true),
  ]
  live entries = desk.weeks.map(week => entry_for(week, desk.unit))
  live table = data_table.table(@entries, entry => "{entry.week}", @columns, is_paged: false)

  <p>"In {figures.noun(desk.unit)}, as each week stood on the next payday."</p>
  <data_table.Table table={@table} label="The Brandls’ weeks" style.max-height="62dvh">
    view cell(entry, field) {
      match field {
        "week" => <button class="link" on.click={on.open(entry.week)}>
          {calendar.date_text(entry.week)}
        </button>
        "spent" => "{figures.number(entry.spent, desk.unit)}"
        "saved" => "{figures.number(entry.saved, desk.unit)}"
        "spoiled" => "{figures.number(entry.spoiled, desk.unit)}"
        "wage" => "{figures.number(entry.wage, desk.unit)}"
        "gifts" => "{figures.number(entry.gifts, desk.unit)}"
        else => "{@table.cell_text(entry, field)}"
      }
    }
  </data_table.Table>
}
