// The plain book takes its prices and wages from the records, so it can't vouch for them. These
// compare each one with the tables that it comes from.

// The figure is the exact amount to three digits, after any fraction of a note has been dropped.
fn expect_rounded(figure: Int, exact: F64) {
  step = Int(10).pow("{figure}".size - 3)
  expect figure % step == 0 and (F64(figure) - exact).abs() < F64(step / 2 + 1)
}

test "each payday's price is the last one's, raised by that week's percentage" {
  var week: Int = 0
  for month, percentages in rises_by_month {
    for percentage in percentages {
      expect month_of(week) == month
      exact = F64(friday_prices[week]) * (1.0 + F64(percentage) / 100.0)
      expect_rounded(friday_prices[week + 1], exact)
      week += 1
    }
  }
}

test "in every week, the price climbs by one ratio from hour to hour" {
  week = each(0..52)
  (hourly, opening, closing) = (prices(week), friday_prices[week], friday_prices[week + 1])
  ratio = ((F64(closing).ln() - F64(opening).ln()) / 168.0).exp()
  var exact = F64(opening)
  for hour in 0..=168 {
    expect F64(hourly.at(hour)).is_near(exact, 0.51)
    exact *= ratio
  }
}

test "every wage's worth is partway from its month's figure to the next" {
  household = each(Household.all)
  worth = monthly_worth(household)
  for week in 0..52 {
    date = calendar.date_of(week, 0)
    (from, to) = (F64(worth[date.month - 1]), F64(worth[date.month]))
    loaves = from + (to - from) * F64(date.day - 1) / 30.0
    expect_rounded(wage(household, week), loaves * F64(friday_prices[week]))
  }
}
