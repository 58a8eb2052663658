import test_tabs { open_tab }
import ../testing/driving { choose, turn_to }
import ../testing/fixtures { paydays }
import ../testing/plain_book { PlainWeek }
import ../testing/reading { printed, verdict }
import ../town/records

test "every week shows what buying all on payday would have saved" with test_tabs {
  set_time_limit(300s)
  unit = each(Unit.all)
  tab = open_tab("/")
  choose(tab, unit)
  for index, date in paydays {
    (was, now, prices) = (PlainWeek(index), plain_book.all_on_payday(index), records.prices(index))
    saving = if unit == :bread {
      was.sums(:brandl, unit).spoiled - now.sums(:brandl, unit).spoiled
    } else {
      Errand.all
        .filter(errand => now.moves[errand] == 0)
        .sum(errand => errand.loaves * (prices.at(errand.hour_in(index)) - prices.at(0)))
    }

    turn_to(tab, date)
    tab.click("All on payday")
    expect verdict(tab).starts_with("{printed(saving, unit)} {figures.noun(unit)} of roof saved.")

    reach = figures.reach_text(now.reach(:brandl))
    expect verdict(tab).ends_with(match now.reach(:brandl) - was.reach(:brandl) {
      0 => "It still {reach}."
      gained => "It now {reach}, {gained.with_noun("hour", "hours")} later."
    })
  }
}
