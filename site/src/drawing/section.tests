import ../rules/calendar { WeekIndex }
import ../rules/prices { Prices }
import ../rules/roof { Purchase }
import ../rules/week { Week }
import ../town/households { Household }

const house = Frame {
  left: 0.0,
  width: 756.0,
  eaves: 200.0,
  pitch: 40.0,
  floor: 400.0,
  slice_thickness: 0.3,
}

test "the layers are as thick as the wage, even while it swells" (
  index: WeekIndex,
  household: Household,
  step: u8,
) {
  section = Section(Week(index).roof(household), house, F64(step) / 255.0)
  for sample in section.samples {
    expect (sample.layers.wage() / section.thickness).is_near(1.0, 1e-12)
  }
}

test "a roof is drawn as far as its last note, even if that buys less than a slice" {
  purchases = [24, 48].map(hour => Purchase { purpose: :housekeeping, hour, loaves: 10 })
  thin = Roof(1001, Prices(100, 100), purchases)
  expect thin.reach() == 48
  expect Section(thin, house, 0.0).saved().contains(house.above(48, 0.0))
}
