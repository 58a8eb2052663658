// The lines across the street, which show who sheltered whom.
import ../desk
import ../pointer { Hotspot }
import ../rules/calendar { WeekIndex }
import ../rules/gift { Gift }
import ../rules/week { Awning, Week }
import ../rules/year { Bond }
import ./frame { point }
import ./gift_lines { Casing, Ends, Route, Thread }
import ./street_plan

// While something is pointed at, the lines that have nothing to do with it fade.
fn is_faded(gift: Gift, week: WeekIndex?) -> Bool {
  match pointer.spot {
    some(:neighbor(who)) => not gift.involves(who)
    some(:gift(pointed)) => gift != pointed
    some(:house(pointed)) => week != pointed
    else => false
  }
}

pub fn routes(weeks: [Week]) -> List<Route> {
  year.gifts(weeks).map(gift => {
    path = if gift.involves(:brandl) {
      fan(weeks, gift).map(line => line.ends.curve()).join("")
    } else {
      arch_curve(gift)
    }

    Route { gift, path }
  })
}

pub view Lines() {
  for bond in year.bonds(desk.weeks, :bread) {
    gift = bond.gift
    <Hotspot id="bond-{gift.name()}" target={:gift(gift)} label={gift_lines.label(gift)}>
      if gift.involves(:brandl) { <Fan gift={gift}/> } else { <Arch bond={bond}/> }
    </Hotspot>
  }
}

// A gift to the Brandls, or from them, has a line for each week in which it was done.
type WeekLine { key week: WeekIndex, ends: Ends }

fn fan(weeks: [Week], gift: Gift) -> List<WeekLine> {
  weeks.filter_map(week => {
    week.awning(gift)
      .map(awning => WeekLine { week: week.index, ends: ends_of(awning, week.index) })
  })
}

fn ends_of(awning: Awning, week: WeekIndex) -> Ends {
  (giver, receiver) = (awning.gift.giver(), awning.gift.receiver())
  is_given = giver == :brandl
  is_far = street_plan.is_on_far_side(week)
  house = street_plan.house(week)
  cottage = street_plan.cottage(if is_given { receiver } else { giver })
  (cut, landing) = (awning.gift.bought(), awning.middle())
  at_house = (
    house.x(if is_given { cut } else { landing }),
    if is_far { house.floor } else { house.eaves - 14.0 },
  )
  at_cottage = (
    cottage.x(if is_given { landing } else { cut }),
    if is_far { cottage.eaves - 14.0 } else { cottage.floor },
  )

  if is_given {
    Ends { from: at_house, to: at_cottage, is_penciled: awning.gift.is_penciled() }
  } else {
    Ends { from: at_cottage, to: at_house, is_penciled: awning.gift.is_penciled() }
  }
}

view Fan(gift: Gift) {
  live lines = fan(desk.weeks, gift)

  // The favors to the near side are too many to have casings, which would blot out its roofs. They
  // show where they land, in the gaps between those.
  for line in @lines {
    if gift.is_penciled() or gift.giver() == :brandl or street_plan.is_on_far_side(line.week) {
      <g class="untouchable" class.faded={is_faded(gift, line.week)}>
        <Casing path={line.ends.curve()} width={0.8}/>
      </g>
    }
  }
  for line in @lines {
    <g
      class="line untouchable from-{gift.giver().name} to-{gift.receiver().name}"
      class.penciled={gift.is_penciled()}
      class.faded={is_faded(gift, line.week)}
    >
      <Thread ends={line.ends}/>
    </g>
  }
}

// A penciled arch has feet of its own, and rises higher, so that it hides no other.
fn arch_ends(gift: Gift) -> Ends {
  (giver, receiver) = (street_plan.cottage(gift.giver()), street_plan.cottage(gift.receiver()))
  y = giver.eaves - 32.0
  (out, back) = if gift.is_penciled() {
    (14.0 + 3.0 * F64(gift.receiver().place()), 18.0 + 7.0 * F64(gift.giver().place()))
  } else {
    (8.0, 2.0 * F64(gift.giver().place()))
  }

  Ends {
    from: (giver.left + out, y),
    to: (receiver.middle() + back, y),
    is_penciled: gift.is_penciled(),
  }
}

fn arch_curve(gift: Gift) -> Text {
  Ends { from: (from, y), to: (to, _), is_penciled } = arch_ends(gift)
  lift = if not is_penciled { 0.0 } else if from < to { 16.0 } else { 30.0 }
  top = y - 24.0 - lift - (to - from).abs() / 10.0
  "M{point(from, y)}C{point(from, top)} {point(to, top)} {point(to, y)}"
}

// An arch is as wide as the bread that was given. The reader's can be one loaf or thousands, so
// they're kept wide enough to see, and narrow enough to see past.
fn arch_width(bond: Bond) -> F64 {
  width = F64(bond.amount) / 250.0
  if bond.gift.is_penciled() { width.clamp(1.4, 6.0) } else { width }
}

// A year of one neighbor's help to another.
view Arch(bond: Bond) {
  (x, y) = arch_ends(bond.gift).to
  (curve, width) = (arch_curve(bond.gift), arch_width(bond))
  head = "M{point(x - 5.0, y)}l5 8l5 -8z"

  <g
    class="line untouchable"
    class.penciled={bond.gift.is_penciled()}
    class.faded={is_faded(bond.gift, none)}
  >
    <Casing path={curve} width={width}/>
    <Casing path={head} width={0.8}/>
    <path class="arch" d={curve} stroke-width={width} stroke-linecap="butt"/>
    <path d={head} fill="currentColor"/>
  </g>
}
