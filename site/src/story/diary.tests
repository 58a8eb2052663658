import test_tabs { BrowserTab, css, open_tab, role }
import ../testing/driving { open_week, pencil, turn_to }
import ../testing/fixtures { paydays, redrawn_words, week_of }
import ../testing/reading { heading, house_of, note, preface }

with test_tabs

// The heading, the preface and the entry of a week, in the week and from its house in the street.
fn diaries(tab: BrowserTab, date: Str) -> List<(Text, Text, Text)> {
  tab.click("One week")
  turn_to(tab, date)
  in_week = (heading(tab), preface(tab), note(tab))
  turn_to(tab, "5 January")
  tab.click("Pull back")
  tab.focus(css(house_of(date)))
  [in_week, (heading(tab), preface(tab), note(tab))]
}

fn expect_diary(tab: BrowserTab, date: Str, wanted_preface: Str) {
  wanted = ("Ilka Brandl’s diary, {date}", Text(wanted_preface), entry(week_of(date)))
  expect diaries(tab, date) == [wanted, wanted]
}

const captions: List<Text> = [
  "roof to spare",
  "we could still give",
  "the first rain",
  "I wait at the gate",
  "it ends on Monday",
]

fn captions_shown(tab: BrowserTab) -> List<Text> {
  captions.filter(it => tab.is_visible(role(:img, it)))
}

test "after moves on 18 May and 26 October, the diary says which year it tells of, and two captions go" {
  set_time_limit(300s)
  tab = open_tab("/")
  for date in ["18 May", "26 October"] {
    turn_to(tab, date)
    tab.click("All on payday")
  }

  expect_diary(tab, "11 May", "")
  for date in ["18 May", "25 May", "28 December"] { expect_diary(tab, date, redrawn_words) }
  expect captions_shown(tab) == ["roof to spare", "we could still give", "I wait at the gate"]

  tab.click("Put back 2 redrawn weeks")
  expect captions_shown(tab) == captions
  for date in ["11 May", "18 May", "25 May", "28 December"] { expect_diary(tab, date, "") }
}

// Any week's preface is either those words or nothing.
fn weeks_with_preface(tab: BrowserTab) -> List<Text> {
  paydays.filter(date => {
    turn_to(tab, date)
    expect preface(tab) == redrawn_words or preface(tab) == ""
    preface(tab) != ""
  })
}

test "the preface starts at the first week with a move or a gift, as those come and go" {
  set_time_limit(300s)
  tab = open_week("12 October")
  tab.click("All on payday")
  turn_to(tab, "9 March")
  pencil(tab, :lenz, :havel)
  expect weeks_with_preface(tab) == paydays[week_of("9 March")..]

  turn_to(tab, "9 March")
  tab.click("Rub out Mrs Lenz to Mr Havel")
  expect weeks_with_preface(tab) == paydays[week_of("12 October")..]

  turn_to(tab, "12 October")
  tab.click("Put back")
  expect weeks_with_preface(tab) == []
}
