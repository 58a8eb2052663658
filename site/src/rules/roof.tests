fn buy(loaves: Amount, hour: Hour) -> Purchase { Purchase { purpose: :housekeeping, hour, loaves } }

fn bread_at(roof: Roof, hour: Hour) -> (Int, Int, Int) {
  bread = roof.purse_at(hour).bread
  (bread.spent, bread.saved, bread.spoiled)
}

test "purchases cut notches, and prices shave what's left" {
  roof = Roof(1000, Prices(100, 400), [buy(1, 84), buy(2, 0)])
  expect roof.notches.map(notch => notch.depth(:banknotes)) == [200, 200]
  expect bread_at(roof, 0) == (20, 80, 0)
  expect bread_at(roof, 84) == (30, 30, 40)
  expect bread_at(roof, 168) == (30, 15, 55)
  expect roof.reach() == 168
}

test "the roof ends at the purchase that takes the last note" {
  roof = Roof(1000, Prices(100, 400), [buy(6, 84), buy(1, 100)])
  expect roof.reach() == 84
  expect roof.notches.map(notch => notch.depth(:bread)) == [50, 0]
  expect not roof.notches[0].is_paid_in_full()
}

test "a purchase that takes exactly what's left is paid in full" {
  roof = Roof(1000, Prices(100, 400), [buy(5, 84)])
  expect roof.notches[0].is_paid_in_full() and roof.reach() == 84
}

test "at a flat price, taking exactly the last note earlier ends the roof earlier" {
  flat = Prices(100, 100)
  later = Roof(1000, flat, [buy(10, 84)])
  expect later.notches[0].is_paid_in_full() and later.reach() == 84
  expect Roof(1000, flat, [buy(10, 20)]).reach() == 20
}

expect Roof(0, Prices(100, 100), []).reach() == 0

test "a roof matches a plain count of each hour" (wage: u32, rise: u16, plan: List<(u8, Hour)>) {
  prices = Prices(50, 50 + Int(rise))
  roof = Roof(wage, prices, plan.map(((loaves, hour)) => buy(loaves, hour)))
  var notes = Int(wage), worth = Int(wage) / 5, spent = 0, spoiled = 0
  for hour in 0..=168 {
    price = prices.at(hour)
    spoiled += worth - notes * 10 / price
    worth = notes * 10 / price
    for (loaves, due) in plan {
      if due != hour { continue }
      slices = min(Int(loaves) * 10, worth)
      spent += slices
      worth -= slices
      notes = max(0, notes - loaves * price)
    }

    expect bread_at(roof, hour) == (spent, worth, spoiled)
    expect roof.purse_at(hour).notes.saved == notes
    expect hour == 168 or (hour < roof.reach()) == (notes > 0)
  }
}
