fn parts(tally: Tally) -> (Int, Int, Int) { (tally.spent, tally.saved, tally.spoiled) }

test "when bread doubles, half of what's left spoils, though no note is lost" {
  purse = Purse(1000, 100).after_buying(4).at_price(200)
  expect parts(purse.tally(:bread)) == (40, 30, 30)
  expect parts(purse.tally(:banknotes)) == (400, 600, 0)
}

test "the last notes buy what they can" {
  purse = Purse(1000, 100).at_price(400).after_buying(3)
  expect parts(purse.bread) == (25, 0, 75)
  expect parts(purse.notes) == (1000, 0, 0)
}

test "notes that won't buy a slice are worth no bread" {
  expect parts(Purse(1000, 100).at_price(10_001).bread) == (0, 0, 100)
}

test "an empty purse buys nothing and loses nothing" {
  expect parts(Purse(0, 100).after_buying(2).at_price(300).bread) == (0, 0, 0)
}

test "notes that buy no slice apart may buy one together" {
  purses = [Purse(1000, 100).after_buying(4), Purse(600, 200)]
  expect purses.all(it => it.at_price(10_000).bread.saved == 0)
  expect parts(pool(purses, 10_000).bread) == (40, 1, 89)
  expect parts(pool(purses, 10_000).notes) == (400, 1200, 0)
}

expect pool([], 100).bread.wage == 0
