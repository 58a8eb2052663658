// The neighbors' roofs in the same week, with a line for each gift.
import ../desk
import ../pointer { Hotspot }
import ../rules/gift { Gift }
import ../rules/week { Awning, Week }
import ../town/households { Household, neighbors }
import ./cottage { Cottage }
import ./frame { Frame, point }
import ./gift_lines { Casing, Ends, Route, Thread }
import ./layout
import ./swell

// The cottages stand in a row below the Brandls' house.
fn frame_for(neighbor: Household, house: Frame) -> Frame {
  lot = layout.width / F64(neighbors.size)
  Frame {
    left: lot * (F64(neighbor.place()) + 0.2),
    width: lot * 0.6,
    eaves: house.floor + 112.0,
    pitch: 9.0,
    floor: house.floor + 152.0,
    slice_thickness: 0.075,
  }
}

pub view Neighbors(house: Frame) {
  for neighbor in neighbors {
    frame = frame_for(neighbor, house)
    <Hotspot id="neighbor-{neighbor.name}" target={:neighbor(neighbor)} label={neighbor.title}>
      <rect
        class="catch"
        x={frame.left - 8.0}
        y={frame.eaves - 50.0}
        width={frame.width + 16.0}
        height="126"
      />
      <Cottage week={desk.week} household={neighbor} frame={frame}/>
      <Nameplate household={neighbor} frame={frame}/>
    </Hotspot>
    <Shelters household={neighbor} frame={frame}/>
  }
}

// Where the reader has added to a cottage's awnings, each of them tells its own story.
view Shelters(household: Household, frame: Frame) {
  if not desk.week.offers.any(offer => offer.pair.receiver == household) { return }
  for shelter in cottage.shelters(desk.week, household, frame).reversed() {
    <Hotspot target={:gift(shelter.gift)}>
      <path
        d={shelter.path}
        stroke="transparent"
        stroke-width={cottage.row_height}
        stroke-linecap={if shelter.gift.is_penciled() { "square" } else { "butt" }}
      />
    </Hotspot>
  }
}

view Nameplate(household: Household, frame: Frame) {
  <text class="centered" x={frame.middle()} y={frame.floor + 16.0}>{household.title}</text>
  <text class="centered trade" x={frame.middle()} y={frame.floor + 30.0}>{household.trade}</text>
}

fn is_lit(gift: Gift) -> Bool {
  match pointer.spot {
    some(:gift(pointed)) => pointed == gift
    some(:neighbor(who)) => gift.involves(who)
    else => false
  }
}

pub fn routes(week: Week, house: Frame) -> List<Route> {
  week.awnings().map(awning => Route { gift: awning.gift, path: curve_of(awning, house) })
}

pub view GiftLines(house: Frame) {
  for awning in desk.week.awnings() key awning.gift {
    curve = curve_of(awning, house)
    <g
      id="gift-{awning.gift.name()}"
      class="gift-line"
      class.penciled={awning.gift.is_penciled()}
      class.bold={swell.has_begun}
      class.lit={is_lit(awning.gift)}
    >
      <Casing path={curve} width={if is_lit(awning.gift) { 2.2 } else { 1.0 }}/>
      if awning.gift.involves(:brandl) {
        <Thread ends={ends_of(awning, house)}/>
      } else {
        // The keyboard finds the Brandls' gifts in their house, and these on their lines.
        <Hotspot target={:gift(awning.gift)} label={gift_lines.label(awning.gift)}>
          <path class="between untouchable" d={curve}/>
        </Hotspot>
      }
    </g>
  }
}

// A line meets the Brandls' house at its floor, below the hour of the notch or the awning.
fn ends_of(awning: Awning, house: Frame) -> Ends {
  gift = awning.gift
  (landing, is_penciled) = (awning.middle(), gift.is_penciled())

  if gift.giver() == :brandl {
    to = frame_for(gift.receiver(), house)
    Ends {
      from: (house.x(gift.bought()), house.floor),
      to: (to.x(landing), to.awning_top() - 4.0),
      is_penciled,
    }
  } else {
    from = frame_for(gift.giver(), house)
    (x, y) = (
      from.x(gift.bought()),
      from.rafter(gift.bought()) - F64(awning.notch.before.bread.saved) * from.slice_thickness,
    )
    if gift.receiver() == :brandl {
      Ends { from: (x, y), to: (house.x(landing), house.floor + 3.0), is_penciled }
    } else {
      to = frame_for(gift.receiver(), house)
      Ends { from: (x, y), to: (to.x(landing), to.awning_top()), is_penciled }
    }
  }
}

fn curve_of(awning: Awning, house: Frame) -> Text {
  ends = ends_of(awning, house)
  if awning.gift.involves(:brandl) { return ends.curve() }

  // A gift between neighbors hops from one cottage over to the other, and a penciled one hops
  // higher.
  Ends { from: (x, y), to, is_penciled } = ends
  top = if is_penciled { y - 22.0 } else { y }
  "M{point(x, y)}C{point(x, top - 30.0)} {point(to.0, top - 50.0)} {point(to.0, to.1)}"
}
