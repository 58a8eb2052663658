// The lines across the street, which show who sheltered whom.
import ../desk
import ../pointer { Hotspot }
import ../rules/calendar { WeekIndex }
import ../rules/week { Awning, Week }
import ../rules/year { Bond }
import ../town/favors { Favor }
import ./frame { point }
import ./gift_lines { Casing, Ends, Route, Thread }
import ./street_plan

// While something is pointed at, the lines that have nothing to do with it fade.
fn is_faded(favor: Favor, week: WeekIndex?) -> Bool {
  match pointer.spot {
    some(:neighbor(who)) => not favor.involves(who)
    some(:favor(pointed)) => favor != pointed
    some(:house(pointed)) => week != pointed
    else => false
  }
}

pub fn routes(weeks: [Week]) -> List<Route> {
  Favor.all.map(favor => {
    path = if favor.involves(:brandl) {
      fan(weeks, favor).map(line => line.ends.curve()).join("")
    } else {
      arch_curve(favor)
    }

    Route { favor, path }
  })
}

pub view Lines() {
  for bond in year.bonds(desk.weeks, :bread) {
    favor = bond.favor
    <Hotspot
      id="bond-{favor.name}"
      target={:favor(favor)}
      label="From {favor.giver.mid_sentence()} to {favor.receiver.mid_sentence()}"
    >
      if favor.involves(:brandl) { <Fan favor={favor}/> } else { <Arch bond={bond}/> }
    </Hotspot>
  }
}

// A favor to the Brandls, or from them, has a line for each week in which it was done.
type WeekLine { key week: WeekIndex, ends: Ends }

fn fan(weeks: [Week], favor: Favor) -> List<WeekLine> {
  weeks.filter_map(week => {
    week.awning(favor)
      .map(awning => WeekLine { week: week.index, ends: ends_of(awning, week.index) })
  })
}

fn ends_of(awning: Awning, week: WeekIndex) -> Ends {
  (giver, receiver) = (awning.favor.giver, awning.favor.receiver)
  is_given = giver == :brandl
  is_far = street_plan.is_on_far_side(week)
  house = street_plan.house(week)
  cottage = street_plan.cottage(if is_given { receiver } else { giver })
  (cut, landing) = (awning.favor.bought, awning.middle())
  at_house = (
    house.x(if is_given { cut } else { landing }),
    if is_far { house.floor } else { house.eaves - 14.0 },
  )
  at_cottage = (
    cottage.x(if is_given { landing } else { cut }),
    if is_far { cottage.eaves - 14.0 } else { cottage.floor },
  )

  if is_given {
    Ends { from: at_house, to: at_cottage }
  } else {
    Ends { from: at_cottage, to: at_house }
  }
}

view Fan(favor: Favor) {
  live lines = fan(desk.weeks, favor)

  // The gifts to the near side are too many to have casings, which would blot out its roofs. They
  // show where they land, in the gaps between those.
  for line in @lines {
    if favor.giver == :brandl or street_plan.is_on_far_side(line.week) {
      <g class="untouchable" class.faded={is_faded(favor, line.week)}>
        <Casing path={line.ends.curve()} width={0.8}/>
      </g>
    }
  }
  for line in @lines {
    <g
      class="line untouchable from-{favor.giver.name} to-{favor.receiver.name}"
      class.faded={is_faded(favor, line.week)}
    >
      <Thread ends={line.ends}/>
    </g>
  }
}

fn arch_ends(favor: Favor) -> Ends {
  (giver, receiver) = (street_plan.cottage(favor.giver), street_plan.cottage(favor.receiver))
  y = giver.eaves - 32.0
  Ends { from: (giver.left + 8.0, y), to: (receiver.middle() + 2.0 * F64(favor.giver.place()), y) }
}

fn arch_curve(favor: Favor) -> Text {
  Ends { from: (from, y), to: (to, _) } = arch_ends(favor)
  top = y - 24.0 - (to - from).abs() / 10.0
  "M{point(from, y)}C{point(from, top)} {point(to, top)} {point(to, y)}"
}

// A year of one neighbor's help to another. It's as wide as the bread that was given.
view Arch(bond: Bond) {
  (x, y) = arch_ends(bond.favor).to
  (curve, width) = (arch_curve(bond.favor), F64(bond.amount) / 250.0)
  head = "M{point(x - 5.0, y)}l5 8l5 -8z"

  <g class="line untouchable" class.faded={is_faded(bond.favor, none)}>
    <Casing path={curve} width={width}/>
    <Casing path={head} width={0.8}/>
    <path d={curve} stroke-width={width} stroke-linecap="butt"/>
    <path d={head} fill="currentColor"/>
  </g>
}
