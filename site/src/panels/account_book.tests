import test_tabs { BrowserTab, css, open_tab, wait }
import ../testing/driving { choose, turn_to }
import ../testing/fixtures { paydays }
import ../testing/plain_book { PlainWeek }
import ../testing/reading { printed, printed_sums }

with test_tabs

test "the account book lists the weeks, and opens the one that's chosen" {
  tab = open_tab("/")
  tab.click("The account book")
  expect tab.texts(css("tbody tr")).has("5 January 46.0 11.1 0.6 57.7 0.0 0")
  tab.click("= Wage")
  expect tab.texts(css("tbody tr")).has("12 October 28.7 0.0 7.5 36.2 15.0 31")
  tab.click("2 November")
  expect tab.texts(css("#date")) == ["Week 44 2 November"] and tab.count(css("dialog")) == 0
}

fn row_for(date: Str, week: PlainWeek, unit: Unit) -> Text {
  sums = printed_sums(week.sums(:brandl, unit), unit).join(" ")
  received = printed(week.gifts_to(:brandl).sum(gift => gift.amount(unit)), unit)
  "{date} {sums} {received} {week.wet_hours(:brandl).size}"
}

// The table only draws the rows that are in view, so the window is made tall enough for them all.
fn all_rows(tab: BrowserTab) -> List<Text> {
  tab.resize(1440, 4400)
  tab.click("The account book")
  wait(1s)
  tab.texts(css("tbody tr"))
}

test "every row of the account book is right, in both units and with some weeks hurried" {
  set_time_limit(120s)
  unit = each(Unit.all)
  has_moves = each(false, true)
  tab = open_tab("/")
  choose(tab, unit)
  var expected = List<Text>()
  for index, date in paydays {
    if has_moves and index % 5 == 0 {
      turn_to(tab, date)
      tab.click("All on payday")
      expected.push(row_for(date, plain_book.all_on_payday(index), unit))
    } else {
      expected.push(row_for(date, PlainWeek(index), unit))
    }
  }

  expect all_rows(tab) == expected
  expect tab.texts(css("thead th"))
    == ["Payday", "Spent", "+ Saved", "+ Spoiled", "= Wage", "Received", "Wet hours"]
}
