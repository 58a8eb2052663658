// The lines across the street, which show who sheltered whom.
import ../desk
import ../pointer { Hotspot }
import ../rules/calendar { WeekIndex }
import ../rules/week { Awning }
import ../rules/year { Bond }
import ../town/favors { Favor }
import ./cottage { Thread }
import ./frame { point }
import ./street_plan

// While something is pointed at, the lines that have nothing to do with it fade.
fn is_faded(favor: Favor, week: WeekIndex?) -> Bool {
  match pointer.spot {
    some(:neighbor(who)) => not favor.involves(who)
    some(:favor(pointed)) => favor != pointed
    some(:house(pointed)) => week != pointed
    else => false
  }
}

pub view Lines() {
  for week in desk.weeks key week.index {
    for awning in week.awnings() key awning.favor {
      if awning.favor.involves(:brandl) {
        <WeekLine awning={awning} week={week.index}/>
      }
    }
  }
  for bond in year.bonds(desk.weeks, :bread) {
    if not bond.favor.involves(:brandl) { <Arch bond={bond}/> }
  }
}

// One week's gift to the Brandls, or from them.
view WeekLine(awning: Awning, week: WeekIndex) {
  (giver, receiver) = (awning.favor.giver, awning.favor.receiver)
  is_given = giver == :brandl
  is_far = street_plan.is_on_far_side(week)
  house = street_plan.house(week)
  cottage = street_plan.cottage(if is_given { receiver } else { giver })
  (cut, landing) = (awning.favor.bought, awning.middle())
  at_house = (
    house.x(if is_given { cut } else { landing }),
    if is_far { house.floor } else { house.eaves - 14.0 },
  )
  at_cottage = (
    cottage.x(if is_given { landing } else { cut }),
    if is_far { cottage.eaves - 14.0 } else { cottage.floor },
  )

  <g
    class="line untouchable from-{giver.name} to-{receiver.name}"
    class.faded={is_faded(awning.favor, week)}
  >
    if is_given {
      <Thread from={at_house} to={at_cottage}/>
    } else {
      <Thread from={at_cottage} to={at_house}/>
    }
  </g>
}

// A year of one neighbor's help to another. It's as wide as the bread that was given.
view Arch(bond: Bond) {
  favor = bond.favor
  (giver, receiver) = (street_plan.cottage(favor.giver), street_plan.cottage(favor.receiver))
  (from, to) = (giver.left + 8.0, receiver.middle() + 2.0 * F64(favor.giver.place()))
  y = giver.eaves - 32.0
  top = y - 24.0 - (to - from).abs() / 10.0
  curve = "M{point(from, y)}C{point(from, top)} {point(to, top)} {point(to, y)}"

  <Hotspot
    id="bond-{favor.name}"
    target={:favor(favor)}
    label="From {favor.giver.title} to {favor.receiver.title}"
  >
    <g class="line" class.faded={is_faded(favor, none)}>
      <path d={curve} stroke="transparent" stroke-width="12"/>
      <path d={curve} stroke-width={F64(bond.amount) / 250.0} stroke-linecap="butt"/>
      <path d="M{point(to - 5.0, y)}l5 8l5 -8z" fill="currentColor"/>
    </g>
  </Hotspot>
}
