// The price of a loaf at each hour of one week.
import ./calendar { Hour, hours_per_week }
import ./purse { Price }

pub type Prices { hourly: List<Price> }
  claim @hourly.size == hours_per_week + 1
  // Bread never gets cheaper.
  claim every later in 0..@hourly.size {
    every earlier in 0..later { @hourly[earlier] <= @hourly[later] }
  }

// The price climbs by the same ratio in every hour, to the nearest note.
pub fn Prices.new(opening: Price, closing: Price) -> Prices {
  proved require opening <= closing
  claim result.at(0) == opening and result.at(hours_per_week) == closing

  ratio = F64(closing) / F64(opening)
  var hourly: List<Price> = [opening]
  for hour in 1..hours_per_week {
    price = F64(opening) * ratio.pow(F64(hour) / F64(hours_per_week))
    hourly.push(price.round().to_int_clamped(hourly[hour - 1], closing))
  }

  hourly.push(closing)
  Prices { hourly }
}

pub fn Prices.at(self, hour: Hour) -> Price { @hourly[hour] }

test "a price that quadruples in a week has doubled halfway through it" {
  prices = Prices(100, 400)
  expect (prices.at(0), prices.at(42), prices.at(84), prices.at(168)) == (100, 141, 200, 400)
}
