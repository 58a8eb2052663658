// The year as it happened: what bread cost, what everyone was paid, and who helped whom.
import ../rules/calendar { WeekIndex, hours_per_week, month_of, weeks_per_year }
import ../rules/prices { Prices }
import ../rules/purse { Price }
import ../rules/tally { Amount }
import ./favors { Favor }
import ./households { Household }

// What a loaf costs on 5 January, the first payday.
pub const opening_price = 400

// The percentage by which bread rose in each week, with a line for each month.
const rises_by_month: List<List<Int>> = [
  [2, 2, 3, 3],
  [3, 4, 4, 5],
  [5, 6, 6, 7, 7],
  [8, 8, 9, 10],
  [11, 12, 14, 15],
  [17, 19, 21, 23, 26],
  [29, 33, 37, 42],
  [47, 53, 60, 68, 77],
  [88, 100, 115, 130],
  [150, 170, 190, 215],
  [240, 270, 300, 160, 70],
  [25, 8, 2, 0],
]

const rises: List<Int> = rises_by_month.flat_map(month => month)

// The loaves that a household's weekly wage would buy on the first of each month, and last at
// New Year.
table monthly_worth(household: Household) -> List<Int> {
  :brandl => [58, 57, 56, 55, 53, 50, 47, 44, 41, 37, 35, 36, 56]
  :tull   => [29, 22, 17, 28, 29, 29, 30, 31, 31, 30, 28, 26, 29]
  :havel  => [44, 38, 31, 22, 16, 11, 9, 8, 7, 6, 5, 6, 18]
  :sabo   => [36, 36, 35, 34, 33, 31, 27, 28, 29, 29, 27, 22, 23]
  :gorse  => [48, 47, 46, 44, 42, 41, 42, 43, 44, 46, 46, 41, 46]
  :lenz   => [50, 50, 49, 49, 48, 49, 50, 52, 52, 48, 45, 43, 48]
}

pub table is_done_in(favor: Favor, week: WeekIndex) -> Bool {
  :medicine | 6..=9   => true
  :supper   | 14..=22 => true
  :rolls    | 20..=50 => true
  :broth    | 23..=51 => true
  :bread    | 25..=49 => true
  :kindling | 26..=49 => true
  :potatoes | 30..=48 => true
  :coal     | 35..=47 => true
  :lesson   | 35..=47 => true
  :soup     | 38..=47 => true
  :washing  | 39..=47 => true
  :tea      | 43..=46 => true
  :goose    | 51      => true
  _         | _       => false
}

// Shops and pay clerks kept to three figures, followed by however many zeros it took.
fn to_three_figures(notes: Int) -> Int {
  var step = 1
  while notes / step >= 1000 { step *= 10 }
  (notes + step / 2) / step * step
}

fn price_after(weeks: Size) -> Price {
  var price = opening_price
  for rise in rises[..weeks] { price = to_three_figures(price * (100 + rise) / 100) }
  price
}

// What a loaf costs on each payday, and last at the New Year that ends the story.
pub const friday_prices: List<Price> =
  List.filled_by(weeks_per_year + 1, weeks => price_after(weeks))

pub const closing_price: Price = friday_prices[weeks_per_year]

pub fn prices(week: WeekIndex) -> Prices {
  claim result.at(0) == friday_prices[week] and result.at(hours_per_week) == friday_prices[week + 1]

  Prices(friday_prices[week], friday_prices[week + 1])
}

// A wage's worth slides evenly from one month's figure to the next.
fn slid_wage(household: Household, week: WeekIndex) -> Amount {
  worth = monthly_worth(household)
  month = month_of(week)
  days_in = calendar.date_of(week, 0).day - 1
  thirtieths = worth[month] * (30 - days_in) + worth[month + 1] * days_in
  to_three_figures(thirtieths * friday_prices[week] / 30)
}

// The build works these out, so that a proof can read the figures.
const wages: List<List<Amount>> =
  Household.all.map(household => List.filled_by(weeks_per_year, week => slid_wage(household, week)))

pub fn wage(household: Household, week: WeekIndex) -> Amount { wages[Int(household)][week] }

expect rises.size == weeks_per_year and closing_price == 51_900_000_000
expect to_three_figures(999) == 999 and to_three_figures(123_500) == 124_000

test "each week opens at the price on which the last one closed" {
  for week in 1..weeks_per_year { expect prices(week).at(0) == prices(week - 1).at(168) }
}
