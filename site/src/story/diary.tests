import test_tabs { BrowserTab, css, open_tab, role }
import ../testing/driving { turn_to }
import ../testing/fixtures { redrawn_words, week_of }
import ../testing/reading { heading, house_of, note, preface }

with test_tabs

// The heading, the preface and the entry of a week, in the week and from its house in the street.
fn diaries(tab: BrowserTab, date: Str) -> List<(Text, Text, Text)> {
  tab.click("One week")
  turn_to(tab, date)
  in_week = (heading(tab), preface(tab), note(tab))
  turn_to(tab, "5 January")
  tab.click("Pull back")
  tab.focus(css(house_of(date)))
  [in_week, (heading(tab), preface(tab), note(tab))]
}

fn expect_diary(tab: BrowserTab, date: Str, wanted_preface: Str) {
  wanted = ("Ilka Brandl’s diary, {date}", Text(wanted_preface), entry(week_of(date)))
  expect diaries(tab, date) == [wanted, wanted]
}

const captions: List<Text> = [
  "roof to spare",
  "we could still give",
  "the first rain",
  "I wait at the gate",
  "it ends on Monday",
]

fn captions_shown(tab: BrowserTab) -> List<Text> {
  captions.filter(it => tab.is_visible(role(:img, it)))
}

test "after moves on 18 May and 26 October, the diary says which year it tells of, and two captions go" {
  set_time_limit(300s)
  tab = open_tab("/")
  for date in ["18 May", "26 October"] {
    turn_to(tab, date)
    tab.click("All on payday")
  }

  expect_diary(tab, "11 May", "")
  for date in ["18 May", "25 May", "28 December"] { expect_diary(tab, date, redrawn_words) }
  expect captions_shown(tab) == ["roof to spare", "we could still give", "I wait at the gate"]

  tab.click("Put back 2 redrawn weeks")
  expect captions_shown(tab) == captions
  for date in ["11 May", "18 May", "25 May", "28 December"] { expect_diary(tab, date, "") }
}
