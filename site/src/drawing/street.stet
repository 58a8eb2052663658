// The whole year, as a street with a house for each of the Brandls' weeks.
import extra/zoomable { Zoomable }
import ../desk
import ../pointer { Hotspot, Pointable }
import ../rules/calendar { WeekIndex }
import ../rules/week { Week }
import ../rules/year { Year }
import ../town/households { Household, neighbors }
import ./cottage { Cottage }
import ./gift_lines { Catches }
import ./lettering { Label }
import ./street_lines { Lines }
import ./street_plan { far_curb, height, near_curb, width }
import ./towers { NotePaper }

table Caption   | week: WeekIndex | text: Str {
  roof_to_spare | 2               | "roof to spare"
  still_giving  | 8               | "we could still give"
  first_rain    | 19              | "the first rain"
  at_the_gate   | 30              | "I wait at the gate"
  monday        | 42              | "it ends on Monday"
}

// A move or a penciled gift can make a caption untrue, and it's then left off.
fn Caption.is_true_of(self, year: Year) -> Bool {
  reach = year.revisions[@week].redrawn.roof(:brandl).reach()
  match self {
    :roof_to_spare => reach == calendar.hours_per_week
    :first_rain => year.revisions.find_where(it => it.redrawn.wet_hours(:brandl) > 0) == @week
    :monday => calendar.day_names[calendar.day_of(reach)] == "Monday"
    :still_giving | :at_the_gate => true
  }
}

pub view Street() {
  <Zoomable label="The street" fills={true} most={6.0}>
    <svg
      id="street"
      class="drawing"
      viewBox="0 0 {width} {height}"
      role="group"
      aria-label="The year, with a house for each week"
      on.pointerleave={if not event.touch { pointer.leave() }}
    >
      <rect class="catch" width={width} height={height} on.pointerover={pointer.leave()}/>
      <NotePaper/>
      <PulledBack>
        <Catches routes={street_lines.routes(desk.weeks)}/>
        // Each row is drawn over the banknotes that rise from the rows below it.
        <Side is_far={false}/>
        for neighbor in neighbors { <Neighbor household={neighbor}/> }
        <Side is_far={true}/>
        <Lines/>
        <Months/>
        if desk.unit == :bread { <Captions/> }
      </PulledBack>
    </svg>
  </Zoomable>
}

// The street arrives by shrinking from the house whose week was open.
view PulledBack(children: view()) {
  var from = street_plan.house(desk.week_index)

  <g class="pulled-back" style.transform-origin="{@from.middle()}px {@from.eaves}px">children()</g>
}

view Captions() {
  <g class="scenery untouchable">
    for caption in Caption.all.filter(it => it.is_true_of(desk.year)) {
      week = caption.week
      y = if street_plan.is_on_far_side(week) { far_curb - 104.0 } else { near_curb + 46.0 }
      <Label text={caption.text} x={street_plan.house(week).middle()} y={y} size={0.95}/>
    }
  </g>
}

view Side(is_far: Bool) {
  curb = if is_far { far_curb } else { near_curb }

  <g class="scenery untouchable">
    <path d="M0 {curb}H{width}"/>
    <path class="paving" d="M0 {curb + 3.0}H{width}"/>
    <path d="M9 {curb}v-50h-3l-2 -11l5 -5l5 5l-2 11h-3M4 {curb - 61.0}h10"/>
    <path d="M991 {curb}v-50h-3l-2 -11l5 -5l5 5l-2 11h-3M986 {curb - 61.0}h10"/>
  </g>
  for week in desk.weeks.reversed() key week.index {
    if street_plan.is_on_far_side(week.index) == is_far { <House week={week}/> }
  }
}

// It isn't a Hotspot, since the Tab key only stops at the chosen house, though all have labels.
view House(week: Week) {
  live frame = street_plan.house(week.index)

  <Pointable
    id="house-{week.index + 1}"
    target={:house(week.index)}
    class="house"
    class.pointed={pointer.spot == :house(week.index)}
    role="button"
    aria-label="Open the week of {calendar.date_text(week.index)}"
    tabindex={if week.index == desk.week_index { 0 } else { -1 }}
    on.click={desk.open(week.index)}
    on.keydown.enter={desk.open(week.index)}
    on.keydown.space.prevent={desk.open(week.index)}
  >
    <rect
      class="catch"
      class.chosen={week.index == desk.week_index}
      x={@frame.left - 2.5}
      y={@frame.floor - 88.0}
      width={@frame.width + 5.0}
      height="94"
    />
    <Cottage
      week={week}
      household={:brandl}
      frame={@frame}
      has_open_sky={street_plan.is_on_far_side(week.index)}
    />
  </Pointable>
}

view Months() {
  for week in 0..calendar.weeks_per_year {
    if not calendar.opens_month(week) { continue }
    frame = street_plan.house(week)
    <text class="month untouchable" x={frame.left} y={frame.floor + 21.0}>
      {calendar.month_names[calendar.month_of(week)]}
    </text>
  }
}

view Neighbor(household: Household) {
  frame = street_plan.cottage(household)

  <Hotspot id="neighbor-{household.name}" target={:neighbor(household)} label={household.title}>
    <rect class="catch" x={frame.left} y={frame.eaves - 30.0} width="170" height="72"/>
    <Cottage week={desk.week} household={household} frame={frame}/>
    <text x={frame.right() + 8.0} y={frame.floor - 17.0}>{household.title}</text>
    <text class="trade" x={frame.right() + 8.0} y={frame.floor - 2.0}>{household.trade}</text>
  </Hotspot>
}
