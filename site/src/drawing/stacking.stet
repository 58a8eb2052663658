// Awnings that overlap hang in rows. The rain meets the top one first, and that has the credit.
import ../rules/gift { Gift }
import ../rules/week { Awning }

// The top row is 0. No recorded awning leaves it, so five penciled ones need at most five more.
pub data Hung { key gift: Gift, awning: Awning, row: Int }

// The awnings have to be in the order of their turns. A short penciled one is given `least_hours`
// of room from the other penciled ones, so that it can be pointed at.
pub fn stack(awnings: [Awning], least_hours: Int) -> List<Hung> {
  var hung = List<Hung>()
  for awning in awnings {
    above = hung.filter(it => clash(it.awning, awning, least_hours))
    hung.push(Hung { gift: awning.gift, awning, row: above.map(it => it.row + 1).max() else 0 })
  }

  hung
}

fn clash(earlier: Awning, later: Awning, least_hours: Int) -> Bool {
  gap = if earlier.gift.is_penciled() {
    margin(earlier, least_hours) + margin(later, least_hours)
  } else {
    0
  }

  earlier.brought < later.until() + gap and later.brought < earlier.until() + gap
}

fn margin(awning: Awning, least_hours: Int) -> Int {
  max(0, least_hours - (awning.until() - awning.brought)).ceil_div(2)
}
