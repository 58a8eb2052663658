// These read back each account that the pointer can bring up, and compare it with the plain book.
import test_tabs { BrowserTab, css, open_tab, wait }
import ../rules/tally { Unit }
import ../testing/driving { choose, turn_to }
import ../testing/fixtures { paydays, week_of }
import ../testing/plain_book { PlainWeek, Sums }
import ../testing/reading { account, house_of, printed_sums, x_of }
import ../town/households { neighbors }

with test_tabs

fn expect_account(tab: BrowserTab, title: Str, sums: Sums, unit: Unit) {
  expect tab.texts(css("#account :is(h2, dd)")) == [Text(title)] + printed_sums(sums, unit)
}

test "every household's account is right in every week" {
  set_time_limit(300s)
  unit = each(Unit.all)
  tab = open_tab("/")
  choose(tab, unit)
  noun = if unit == :bread { "loaves" } else { "drells" }
  expect tab.texts(css("#account dt")) == ["spent", "saved", "spoiled", "wage, {noun}"]
  for index, date in paydays {
    week = PlainWeek(index)
    turn_to(tab, date)
    expect_account(tab, "The Brandls, by next payday", week.sums(:brandl, unit), unit)
    for neighbor in neighbors {
      tab.focus(css("#neighbor-{neighbor.name}"))
      expect_account(tab, "{neighbor.title}, by next payday", week.sums(neighbor, unit), unit)
    }
  }
}

// In February the roof holds and the Brandls give, and in November it ends on Monday.
test "the account is right at every hour, as recorded and after a move" {
  set_time_limit(300s)
  unit = each(Unit.all)
  (date, is_moved) = each(("16 February", false), ("2 November", false), ("2 November", true))
  index = week_of(date)
  tab = open_tab("/")
  choose(tab, unit)
  turn_to(tab, date)
  if is_moved { tab.press_in(css("#tag-butcher"), "pagedown") }
  week = if is_moved { plain_book.dragged(index, [(:butcher, 29 - 24)]) } else { PlainWeek(index) }
  for hour in 0..168 {
    tab.point_at(css("#week"), x_of(F64(hour) + 0.5), 464.0)
    expect_account(
      tab,
      "The Brandls, by {hour_text(hour)}",
      week.sums(:brandl, unit, hour: hour),
      unit,
    )
  }
}

test "in the street, every house has its week's account, and every household its year's" {
  set_time_limit(300s)
  unit = each(Unit.all)
  tab = open_tab("/")
  choose(tab, unit)
  var weeks = List.filled_by(52, index => PlainWeek(index))
  for date in ["11 May", "12 October", "21 December"] {
    turn_to(tab, date)
    tab.click("All on payday")
    weeks[week_of(date)] = plain_book.all_on_payday(week_of(date))
  }

  tab.click("Pull back")
  wait(1s)
  for household in Household.all {
    if household != :brandl { tab.focus(css("#neighbor-{household.name}")) }
    sums = plain_book.year_sums(weeks, household, unit)
    expect_account(tab, "{household.title}, by New Year", sums, unit)
  }

  for index, week in weeks {
    tab.hover(css("{house_of(paydays[index])} .room"))
    expect_account(tab, "The Brandls, week {index + 1}", week.sums(:brandl, unit), unit)
  }
}

test "the account's figures and its bar add up to the wage, in every week and both units" {
  set_time_limit(120s)
  tab = open_tab("/")
  tab.click(each("Bread", "Banknotes"))
  for date in paydays {
    turn_to(tab, date)
    amounts = account(tab).filter_map(it => it.replace(",", "").replace(".", "").to_int())
    expect amounts.size == 4 and amounts[..3].sum() == amounts[3]
    for i, part in ["spent", "saved", "spoiled"] {
      style = tab.attribute(css(".bar .swatch-{part}"), "style") else ""
      percent = style.replace("width: ", "").replace("%;", "").to_float() else panic("no width")
      expect percent.is_near(100.0 * F64(amounts[i]) / F64(amounts[3]), 0.001)
    }
  }
}
