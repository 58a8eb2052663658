// One week, drawn as a section through the Brandls' house.
import ../desk
import ../drag
import ../pointer { Hotspot, HourlySpot }
import ../rules/calendar { Hour }
import ../story/figures
import ../town/seasons { season_of }
import ./awnings
import ./frame { Frame }
import ./gift_lines { Catches }
import ./kitchen { Kitchen }
import ./layout
import ./neighbors
import ./outdoors
import ./rain { Rain }
import ./remarks { Remarks }
import ./roofs
import ./section { Section }
import ./swell
import ./tags { Tags }
import ./towers { NotePaper }

fn follow(event: PointerEvent) {
  pointer.move_to(layout.house.hour_at(layout.x_of(event)))
  drag.follow(event.id, event.client_x, layout.house.hour_width() * layout.scale(event))
}

pub view WeekDrawing() {
  live section = Section(desk.roof, layout.house, swell.amount)
  live hung = awnings.hang(desk.week, layout.house)
  house = layout.house

  <svg
    id="week"
    class="drawing"
    viewBox="0 0 {layout.width} {layout.height}"
    role="group"
    aria-label="The Brandls’ roof, which {figures.reach_text(desk.roof.reach())}"
    on.pointerover={follow(event)}
    on.pointermove={follow(event)}
    on.pointerup={drag.let_go(event.id)}
    on.pointercancel={drag.lose_pointer(event.id)}
    on.pointerleave={if not event.touch { pointer.leave() }}
  >
    <roofs.Hatching/>
    <NotePaper/>
    <rect
      class="catch"
      width={layout.width}
      height={layout.height}
      on.pointerover={pointer.leave()}
    />
    <Catches routes={neighbors.routes(desk.week, house)}/>
    <HourlySpot target={:sky} label="Prices">
      <rect class="catch" x={house.left} width={house.width} height={house.floor + 24.0}/>
    </HourlySpot>
    <neighbors.Neighbors house={house}/>
    <HourlySpot target={:kitchen} label="The kitchen">
      <path class="room" d={house.room()}/>
    </HourlySpot>
    <neighbors.GiftLines house={house}/>
    <Lamplight frame={house}/>
    <Rain frame={house} covers={desk.week.covers(:brandl)} hung={@hung}/>
    <awnings.Recorded hung={@hung} frame={house}/>
    <Kitchen frame={house}/>
    <path class="walls" d={house.walls()}/>
    <roofs.LargeRoof section={@section}/>
    if swell.amount == 0.0 { <Remarks section={@section}/> }
    <Tags section={@section}/>
    <awnings.Penciled hung={@hung} frame={house}/>
    <Days frame={house}/>
    if layout.has_margins { <Outdoors frame={house}/> }
    if pointer.hour is some(hour) { <PlumbLine frame={house} hour={hour}/> }
  </svg>
}

// The part of the room that's under the roof is a little lighter than the rest.
view Lamplight(frame: Frame) {
  <clipPath id="roofed"><rect width={frame.x(desk.roof.reach())} height={frame.floor}/></clipPath>
  <path class="lamplight untouchable" d={frame.room()} clip-path="url(#roofed)"/>
}

view Outdoors(frame: Frame) {
  <Hotspot target={:gate} label="The factory gate" transform="translate(12 {frame.floor})">
    <rect class="catch" y="-170" width="108" height="170"/>
    <outdoors.Gate is_ilka_waiting={season_of(desk.week_index) == :runaway}/>
  </Hotspot>
  <Hotspot
    target={:bakery}
    label="The bakery"
    transform="translate({frame.right() + 9.0} {frame.floor})"
  >
    <rect class="catch" y="-130" width="98" height="130"/>
    <outdoors.Bakery price={desk.roof.prices.at(pointer.hour else 0)}/>
  </Hotspot>
}

view PlumbLine(frame: Frame, hour: Hour) {
  // The label slides sideways to stay on the sheet.
  shift = frame.x(hour).clamp(74.0, layout.width - 74.0) - frame.x(hour)

  <g class="plumb untouchable" transform="translate({frame.x(hour)} {frame.floor})">
    <path d="M0 {10.0 - frame.floor}V4"/>
    <rect x={shift - 72.0} y="4" width="144" height="21"/>
    <text class="centered" x={shift} y="19">{calendar.hour_text(hour)}</text>
  </g>
}

view Days(frame: Frame) {
  <g class="days untouchable">
    <path d="M0 {frame.floor}H{layout.width}M{frame.right()} {frame.floor}v20"/>
    for day, name in calendar.day_names key day {
      (from, to) = (frame.x(calendar.first_hour_of(day)), frame.x(calendar.first_hour_of(day + 1)))
      <path d="M{from} {frame.floor}v20"/>
      <text class="centered" x={(from + to) / 2.0} y={frame.floor + 19.0}>
        {name.first_bytes(3)}
      </text>
    }
  </g>
}
