// Helpers that read words, figures and shapes back from the page. None of them changes it.
import test_tabs { BrowserTab, css }
import ../rules/tally { Unit }
import ./fixtures { paydays, week_of }
import ./plain_book { Sums }

// How the page should print an amount.
pub fn printed(amount: Int, unit: Unit) -> Text {
  if unit == :bread { "{(amount / 10).with_commas()}.{amount % 10}" } else { amount.with_commas() }
}

pub fn printed_sums(sums: Sums, unit: Unit) -> List<Text> {
  [sums.spent, sums.saved, sums.spoiled, sums.wage].map(amount => printed(amount, unit))
}

// Spent, saved, spoiled and the wage.
pub fn account(tab: BrowserTab) -> List<Text> { tab.texts(css("#account dd")) }

// The corners of a path that's made of straight lines.
pub fn corners(tab: BrowserTab, selector: Str) -> List<(F64, F64)> {
  outline(tab, selector).replace("M", "").replace("Z", "").split('L').list().map(corner => {
    (x, some(y)) = corner.cut(' ') else panic("{corner} isn't a point")
    (x.to_float() else panic("bad x"), y.to_float() else panic("bad y"))
  })
}

// The four points of a path that's a single cubic curve: its start, its two handles and its end.
pub fn curve(tab: BrowserTab, selector: Str) -> [(F64, F64); 4] {
  path = outline(tab, selector).replace("M", "").replace("C", " ")
  [x0, y0, x1, y1, x2, y2, x3, y3] = path.words().list().filter_map(it => it.to_float()) else {
    panic("{selector} isn't one curve")
  }

  [(x0, y0), (x1, y1), (x2, y2), (x3, y3)]
}

// How thick a shape is, at an x where it has corners.
pub fn thickness(tab: BrowserTab, selector: Str, x: F64) -> F64 {
  heights = corners(tab, selector).filter(it => it.0.is_near(x, 0.06)).map(it => it.1)
  (heights.max() else panic("no corner at {x}")) - (heights.min() else 0.0)
}

// Where an hour is in the week's drawing.
pub fn x_of(hour: F64) -> F64 { 136.0 + 4.5 * hour }

// The height at which the tags hang in that drawing.
pub const tag_y = 256.0

// The selector of a week's house in the street.
pub fn house_of(date: Str) -> Text { "#house-{week_of(date) + 1}" }

// The payday that the ruler's slider is at.
pub fn chosen_week(tab: BrowserTab) -> Text {
  paydays[(tab.value("Week").to_int() else panic("the slider has no number")) - 1]
}

pub fn heading(tab: BrowserTab) -> Text { tab.texts(css("#story h2")).join("") }

// What's between the heading and the note.
pub fn preface(tab: BrowserTab) -> Text { tab.texts(css("#story h2 + p")).join("") }

pub fn facts(tab: BrowserTab) -> Text { tab.texts(css("#story blockquote + p")).join("") }

pub fn outline(tab: BrowserTab, selector: Str) -> Text {
  tab.attribute(css(selector), "d") else panic("{selector} isn't a path")
}

pub fn note(tab: BrowserTab) -> Text { tab.texts(css("#story blockquote")).join("") }

pub fn offers(tab: BrowserTab) -> List<Text> { tab.texts(css("#offers span")) }

pub fn wet_hours(tab: BrowserTab) -> List<Text> { tab.texts(css("#wet-hours li")) }

pub fn notices(tab: BrowserTab) -> List<Text> { tab.texts(css("#caveats p")) }

pub fn report(tab: BrowserTab) -> List<Text> { tab.texts(css("#report p")) }

pub fn verdict(tab: BrowserTab) -> Text { tab.texts(css("#what-if p")).join("") }

pub fn coal_time(tab: BrowserTab) -> Text? {
  tab.attribute(css("#tag-coal_yard"), "aria-valuetext")
}
