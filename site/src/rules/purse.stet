// One wage at one moment, counted both in banknotes and in the bread that they will buy.
import ./tally { Amount, Tally, Unit }

pub const slices_per_loaf = 10

// The notes that a loaf costs.
pub type Price = Int where it >= 1

pub type Purse { pub readonly price: Price, pub readonly notes: Tally, pub readonly bread: Tally }
  // What's saved, in bread, is the most whole slices that the remaining notes will buy.
  claim @bread.saved == @notes.saved * slices_per_loaf / @price
  // Rising prices never take a note out of a purse.
  claim @notes.spoiled == 0

fn slices_for(notes: Amount, price: Price) -> Amount { notes * slices_per_loaf / price }

pub fn Purse.new(wage: Amount, price: Price) -> Purse {
  Purse { price, notes: Tally(wage), bread: Tally(slices_for(wage, price)) }
}

pub fn Purse.tally(self, unit: Unit) -> Tally {
  match unit {
    :bread => @bread
    :banknotes => @notes
  }
}

// The same notes once bread has risen to `price`. What they no longer buy is spoiled.
pub fn Purse.at_price(self, price: Price) -> Purse {
  require price >= @price
  claim result.price == price and result.notes == @notes
  claim result.bread.wage == @bread.wage and result.bread.spent == @bread.spent

  shaving = @bread.saved - slices_for(@notes.saved, price)
  Purse { price, notes: @notes, bread: @bread.spoil(shaving) }
}

// The purse after buying goods worth `loaves`, or as much of them as its last notes will buy.
pub fn Purse.after_buying(self, loaves: Amount) -> Purse {
  claim result.notes.saved == max(0, @notes.saved - loaves * @price)
  claim result.bread.spent == @bread.spent + min(loaves * slices_per_loaf, @bread.saved)
  claim result.price == @price and result.bread.spoiled == @bread.spoiled
  claim result.notes.wage == @notes.wage and result.bread.wage == @bread.wage

  notes = @notes.spend(min(loaves * @price, @notes.saved))
  notch = @bread.saved - slices_for(notes.saved, @price)
  Purse { price: @price, notes, bread: @bread.spend(notch) }
}

// All of their notes together buy no more bread than went unspent, or spoiled would be negative.
pub spec fn can_pool(purses: [Purse], price: Price) -> Bool {
  purses.sum(it => it.notes.saved) * slices_per_loaf / price
    <= purses.sum(it => it.bread.wage - it.bread.spent)
}

// Several purses emptied into one, when a loaf costs `price`. The notes are added up before they're
// counted in bread, since the odd notes of each may come to a slice between them.
pub fn pool(purses: [Purse], price: Price) -> Purse {
  proved require can_pool(purses, price)
  claim result.price == price and result.notes.saved == purses.sum(it => it.notes.saved)
  claim every unit: Unit {
    result.tally(unit).wage == purses.sum(it => it.tally(unit).wage)
      and result.tally(unit).spent == purses.sum(it => it.tally(unit).spent)
  }

  notes = tally.total(purses.map(it => it.notes))
  bread = tally.total(purses.map(it => it.bread))
  unspent = Tally(bread.wage).spend(bread.spent)
  spoiled = unspent.saved - slices_for(notes.saved, price)
  Purse { price, notes, bread: unspent.spoil(spoiled) }
}
