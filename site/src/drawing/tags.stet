// The week's shopping, which hangs from the notches on strings and can be dragged earlier.
import ../desk
import ../drag
import ../keys
import ../pointer { Pointable }
import ../rules/calendar { hour_text }
import ../rules/roof { Notch, Roof }
import ../town/errands { Errand, Good }
import ./frame { Frame, point }
import ./lettering { Label }
import ./section { Section }

const radius = 14.0

table picture(good: Good) -> Str {
  :bread     => "M-9 4C-11 -8 11 -8 9 4zM-5 -2l2 3M-1 -3l2 3M3 -3l2 3"
  :groceries => "M0 -5C-12 2 -5 8 0 8S12 2 0 -5zM0 -5Q-5 3 0 8Q5 3 0 -5l-2 -4M0 -5l2 -4"
  :meat      => "M-3 3C-8 -8 4 -11 7 -6C11 -1 5 7 -3 3l-3 3m-2 -1l3 3"
  :milk      => "M-3 -8h6v3l2 3V8H-5V-2l2 -3zM-5 1H5"
  :coal      => "M-9 6l2 -6l5 -1l3 7zM1 6h8l-1 -6l-5 -2l-3 4M-4 -1l1 -5l5 -1l3 5"
  :oil       => "M-5 8H5L3 3H-3zM-3 3C-8 -1 -2 -4 -2 -9H2C2 -4 8 -1 3 3M0 1V-2"
  :soap      => "M-8 0H6V7H-8zM2 -5a2 2 0 1 1 0 .1M-4 -5a1 1 0 1 1 0 .1M-4 3.5H2"
  :herring   => "M-10 0Q-2 -9 9 4V-4Q-2 9 -10 0M-5 -.5h.1"
}

type Placed { key errand: Errand, notch: Notch, x: F64 }

// Tags that would overlap are pushed along. They're returned in the order of the shopping list, so
// that one keeps its element, and the pointer with it, as it's dragged past another.
fn place(roof: Roof, frame: Frame) -> List<Placed> {
  var placed = List<Placed>(), free_x = frame.left + radius + 4.0
  for notch in roof.notches {
    :errand(errand) = notch.purchase.purpose else continue
    x = max(frame.x(notch.purchase.hour), free_x)
    placed.push(Placed { errand, notch, x })
    free_x = x + 2.0 * radius + 2.0
  }

  placed.sorted_by(tag => Int(tag.errand))
}

pub view Tags(section: Section) {
  for tag in place(desk.roof, section.frame) { <Tag tag={tag} section={section}/> }
  if not desk.revision.has_moves() { <Hint frame={section.frame}/> }
}

// It isn't a Hotspot, since it doesn't light up as a whole. Only its ring answers the pointer.
view Tag(tag: Placed, section: Section) {
  (errand, frame, hour) = (tag.errand, section.frame, tag.notch.purchase.hour)
  can_move = desk.revision.can_move(errand)
  y = frame.eaves + 20.0
  top = frame.rafter(hour) - section.layers(tag.notch.before).saved

  <Pointable
    id="tag-{errand.name}"
    target={:errand(errand)}
    class="hotspot"
    class.movable={can_move}
    class.missed={tag.notch.depth(:banknotes) == 0}
    class.moved={desk.week.moves.has(errand)}
    role="slider"
    tabindex="0"
    aria-label="When to buy the {errand.good.label}"
    aria-valuemin="0"
    aria-valuemax={desk.revision.recorded_hour(errand)}
    aria-valuenow={hour}
    aria-valuetext={hour_text(hour)}
    aria-readonly={not can_move}
    // With Pointable's pointermove, this captures the pointer. The drawing, which knows the scale,
    // then follows the drag.
    on.pointerdown={if event.button == 0 { drag.pick_up(:tag(errand), event.id, event.client_x) }}
    on.keydown={nudge(errand, event)}
  >
    <path class="grip" d="M{point(frame.x(hour), max(top, 0.0))}L{frame.above(hour, 0.0)}"/>
    <path class="string untouchable" d="M{frame.above(hour, 0.0)}L{point(tag.x, y - radius)}"/>
    <g transform="translate({point(tag.x, y)})">
      <rect class="catch" x={-radius} y="-26" width={2.0 * radius} height="52"/>
      <circle r={radius}/>
      <path class="picture" d={picture(errand.good)}/>
    </g>
  </Pointable>
}

fn nudge(errand: Errand, event: KeyEvent) {
  hours = keys.take_hours(event) else return
  pointer.point_at(:errand(errand))
  desk.move(errand, desk.revision.hour_after_step(errand, hours))
}

view Hint(frame: Frame) {
  // It's under the coal, unless gifts have left too little for that to move.
  errand =
    Errand.all[..Int(Errand.coal_yard) + 1].last_where(it => desk.revision.can_move(it)) else return
  x = max(frame.x(errand.usual_hour), frame.left + 90.0)

  <g class="hint untouchable">
    <path d="M{x - 56.0} {frame.eaves + 49.0}q-14 3 -28 -1m6 -4l-6 4l5 6"/>
    <Label text="drag it earlier" x={x - 8.0} y={frame.eaves + 53.0}/>
  </g>
}
