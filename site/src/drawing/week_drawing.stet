// One week, drawn as a section through the Brandls' house.
import ../desk
import ../rules/calendar
import ../story/figures
import ./frame { Frame }
import ./layout { house }
import ./roofs
import ./section { Section }

pub view WeekDrawing() {
  live section = Section(desk.roof, house)

  <svg
    id="week"
    class="drawing"
    viewBox="0 0 {layout.width} {layout.height}"
    role="group"
    aria-label="The Brandls’ roof, which {figures.reach_text(desk.roof.reach())}"
  >
    <roofs.Hatching/>
    <path class="walls" d={house.walls()}/>
    <roofs.LargeRoof section={@section}/>
    <Days frame={house}/>
  </svg>
}

view Days(frame: Frame) {
  <g class="days">
    <path d="M8 {frame.floor}H{layout.width - 8.0}M{frame.right()} {frame.floor}v20"/>
    for day, name in calendar.day_names key day {
      (from, to) = (frame.x(calendar.first_hour_of(day)), frame.x(calendar.first_hour_of(day + 1)))
      <path d="M{from} {frame.floor}v20"/>
      <text class="centered" x={(from + to) / 2.0} y={frame.floor + 19.0}>
        {name.first_bytes(3)}
      </text>
    }
  </g>
}
