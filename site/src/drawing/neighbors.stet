// The neighbors' roofs in the same week, with a line for each gift.
import ../desk
import ../pointer { Hotspot }
import ../rules/week { Awning, Week }
import ../town/favors { Favor }
import ../town/households { Household, neighbors }
import ./cottage { Cottage }
import ./frame { Frame, point }
import ./gift_lines { Casing, Ends, Route, Thread }
import ./layout

// The cottages stand in a row below the Brandls' house.
fn frame_for(neighbor: Household, house: Frame) -> Frame {
  lot = layout.width / F64(neighbors.size)
  Frame {
    left: lot * (F64(neighbor.place()) + 0.2),
    width: lot * 0.6,
    eaves: house.floor + 112.0,
    pitch: 9.0,
    floor: house.floor + 152.0,
    slice_thickness: 0.075,
  }
}

pub view Neighbors(house: Frame) {
  for neighbor in neighbors {
    frame = frame_for(neighbor, house)
    <Hotspot id="neighbor-{neighbor.name}" target={:neighbor(neighbor)} label={neighbor.title}>
      <rect
        class="catch"
        x={frame.left - 8.0}
        y={frame.eaves - 50.0}
        width={frame.width + 16.0}
        height="126"
      />
      <Cottage week={desk.week} household={neighbor} frame={frame}/>
      <Nameplate household={neighbor} frame={frame}/>
    </Hotspot>
  }
}

view Nameplate(household: Household, frame: Frame) {
  <text class="centered" x={frame.middle()} y={frame.floor + 16.0}>{household.title}</text>
  <text class="centered trade" x={frame.middle()} y={frame.floor + 30.0}>{household.trade}</text>
}

fn is_lit(favor: Favor) -> Bool {
  match pointer.spot {
    some(:favor(pointed)) => pointed == favor
    some(:neighbor(who)) => favor.involves(who)
    else => false
  }
}

pub fn routes(week: Week, house: Frame) -> List<Route> {
  week.awnings().map(awning => Route { favor: awning.favor, path: curve_of(awning, house) })
}

pub view Gifts(house: Frame) {
  for awning in desk.week.awnings() key awning.favor {
    curve = curve_of(awning, house)
    <g
      id="gift-{awning.favor.name}"
      class="gift-line"
      class.bold={desk.is_swollen}
      class.lit={is_lit(awning.favor)}
    >
      <Casing path={curve} width={if is_lit(awning.favor) { 2.2 } else { 1.0 }}/>
      if awning.favor.involves(:brandl) {
        <Thread ends={ends_of(awning, house)}/>
      } else {
        // The keyboard finds the Brandls' gifts in their house, and these on their lines.
        <Hotspot
          target={:favor(awning.favor)}
          label="From {awning.favor.giver.title} to {awning.favor.receiver.title}"
        >
          <path class="between untouchable" d={curve}/>
        </Hotspot>
      }
    </g>
  }
}

// A line meets the Brandls' house at its floor, below the hour of the notch or the awning.
fn ends_of(awning: Awning, house: Frame) -> Ends {
  favor = awning.favor
  landing = awning.middle()

  if favor.giver == :brandl {
    to = frame_for(favor.receiver, house)
    Ends { from: (house.x(favor.bought), house.floor), to: (to.x(landing), to.awning_top() - 4.0) }
  } else {
    from = frame_for(favor.giver, house)
    (x, y) = (
      from.x(favor.bought),
      from.rafter(favor.bought) - F64(awning.notch.before.bread.saved) * from.slice_thickness,
    )
    if favor.receiver == :brandl {
      Ends { from: (x, y), to: (house.x(landing), house.floor + 3.0) }
    } else {
      to = frame_for(favor.receiver, house)
      Ends { from: (x, y), to: (to.x(landing), to.awning_top()) }
    }
  }
}

fn curve_of(awning: Awning, house: Frame) -> Text {
  ends = ends_of(awning, house)
  if awning.favor.involves(:brandl) { return ends.curve() }

  // A gift between neighbors hops from one cottage over to the other.
  Ends { from: (x, y), to } = ends
  "M{point(x, y)}C{point(x, y - 30.0)} {point(to.0, y - 50.0)} {point(to.0, to.1)}"
}
