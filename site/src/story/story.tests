import ../drawing/lettering { can_write }
import ./spot { Person }

fn every_spot() -> List<Spot> {
  fixed: List<Spot> = [:sky, :roof, :shavings, :kitchen, :gate, :bakery]
  fixed
    + Person.all.map(it => Spot.person(it))
    + Errand.all.map(it => Spot.errand(it))
    + Favor.all.map(it => Spot.favor(it))
    + Household.all.map(it => Spot.neighbor(it))
}

test "everything that's drawn has a story, in letters that the alphabet has" {
  week = Week(each(0..52))
  expect can_write(of_week(week, :bread).note)
  for spot in every_spot() {
    if spot is :favor(favor) and week.awning(favor) is none { continue }
    for day in 0..=7 {
      told = of_spot(week, spot, calendar.first_hour_of(day), :bread)
      expect told is some(story) and can_write(story.note)
    }
  }
}
