import ../rules/calendar { WeekIndex }
import ../rules/week { Week }
import ../town/households { Household }

const house = Frame {
  left: 0.0,
  width: 756.0,
  eaves: 200.0,
  pitch: 40.0,
  floor: 400.0,
  slice_thickness: 0.3,
}

test "the layers are as thick as the wage, even while it swells" (
  index: WeekIndex,
  household: Household,
  step: u8,
) {
  section = Section(Week(index).roof(household), house, F64(step) / 255.0)
  for sample in section.samples {
    expect (sample.layers.wage() / section.thickness).is_near(1.0, 1e-12)
  }
}
