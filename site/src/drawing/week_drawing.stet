// One week, drawn as a section through the Brandls' house.
import ../desk
import ../rules/calendar
import ../story/figures
import ../town/seasons { season_of }
import ./awnings { LargeAwning }
import ./frame { Frame }
import ./kitchen { Kitchen }
import ./layout { house }
import ./neighbors
import ./outdoors
import ./rain { Rain }
import ./roofs
import ./section { Section }

pub view WeekDrawing() {
  live section = Section(desk.roof, house)

  <svg
    id="week"
    class="drawing"
    viewBox="0 0 {layout.width} {layout.height}"
    role="group"
    aria-label="The Brandls’ roof, which {figures.reach_text(desk.roof.reach())}"
  >
    <roofs.Hatching/>
    <neighbors.Neighbors house={house}/>
    <neighbors.Gifts house={house}/>
    <Lamplight frame={house}/>
    <Rain frame={house} covers={desk.week.covers(:brandl)}/>
    for awning in desk.week.awnings_over(:brandl) key awning.favor {
      <LargeAwning awning={awning} frame={house}/>
    }
    <Kitchen frame={house}/>
    <path class="walls" d={house.walls()}/>
    <roofs.LargeRoof section={@section}/>
    <Days frame={house}/>
    <Outdoors frame={house}/>
  </svg>
}

// The part of the room that's under the roof is a little lighter than the rest.
view Lamplight(frame: Frame) {
  <clipPath id="roofed"><rect width={frame.x(desk.roof.reach())} height={frame.floor}/></clipPath>
  <path class="lamplight" d={frame.room()} clip-path="url(#roofed)"/>
}

view Outdoors(frame: Frame) {
  <g transform="translate(12 {frame.floor})">
    <outdoors.Gate is_ilka_waiting={season_of(desk.week_index) == :runaway}/>
  </g>
  <g transform="translate({frame.right() + 9.0} {frame.floor})">
    <outdoors.Bakery price={desk.roof.payday.price}/>
  </g>
}

view Days(frame: Frame) {
  <g class="days">
    <path d="M0 {frame.floor}H{layout.width}M{frame.right()} {frame.floor}v20"/>
    for day, name in calendar.day_names key day {
      (from, to) = (frame.x(calendar.first_hour_of(day)), frame.x(calendar.first_hour_of(day + 1)))
      <path d="M{from} {frame.floor}v20"/>
      <text class="centered" x={(from + to) / 2.0} y={frame.floor + 19.0}>
        {name.first_bytes(3)}
      </text>
    }
  </g>
}
