// What other hands have penciled in over the Brandls' table.
import ../desk
import ../drag
import ../keys
import ../pointer { Hotspot }
import ../rules/calendar { hour_text, hours_per_week }
import ../rules/gift { Pair }
import ../rules/week { Awning, Week }
import ./frame { Frame, point }
import ./lettering { Label }
import ./stacking { Hung }

const drop = 14.0
const row_height = 22.0

// A finger needs this much to take hold of.
const least_width = 28.0

pub fn hang(week: Week, frame: Frame) -> List<Hung> {
  least_hours = (least_width / frame.hour_width()).ceil().to_int_clamped()
  stacking.stack(week.awnings_over(:brandl), least_hours)
}

// The top row has room under it for the recorded awnings' names.
pub fn top_of(row: Int, frame: Frame) -> F64 {
  if row == 0 { frame.awning_top() } else { frame.awning_top() + 18.0 + row_height * F64(row) }
}

pub view Recorded(hung: [Hung], frame: Frame) {
  for it in hung.filter(it => not it.gift.is_penciled()) {
    <Hotspot target={:gift(it.gift)} label="A gift from {it.gift.giver().title}">
      <LargeAwning awning={it.awning} frame={frame}/>
    </Hotspot>
  }
}

pub view Penciled(hung: [Hung], frame: Frame) {
  for it in hung {
    if it.gift is :penciled(pair) { <PenciledAwning pair={pair} hung={it} frame={frame}/> }
  }
}

// The reader's awnings are violet, have a pinked hem, and bear their giver's name.
view PenciledAwning(pair: Pair, hung: Hung, frame: Frame) {
  (left, top) = (frame.x(hung.awning.brought), top_of(hung.row, frame))
  width = frame.x(hung.awning.until()) - left
  grip = max(width, least_width)
  name = pair.giver.surname()

  <Hotspot
    target={:gift(hung.gift)}
    label="Your gift from {pair.giver.title}"
    role="slider"
    aria-valuemin="0"
    aria-valuemax={hours_per_week - 1}
    aria-valuenow={hung.awning.brought}
    aria-valuetext={hour_text(hung.awning.brought)}
    // A drag is followed by the drawing, as a tag's is.
    on.pointerdown={if event.button == 0 { drag.pick_up(:awning(pair), event.id, event.client_x) }}
    on.keydown={
      if keys.take_hours(event) is some(hours) { desk.bring(pair, hung.awning.brought + hours) }
    }
  >
    <g id="awning-{hung.gift.name()}" class="penciled" transform="translate({point(left, top)})">
      <rect class="dry untouchable" y={drop} width={width} height={frame.floor - top - drop}/>
      <rect class="catch" x={(width - grip) / 2.0} y="-1" width={grip} height={row_height}/>
      <path class="cloth" d={pinked(width)}/>
      if width >= 12.0 {
        <Label
          text={if width >= 36.0 { name } else { name.first_bytes(1) }}
          x={width / 2.0 - 1.0}
          y={drop - 1.5}
          size={0.72}
        />
      }
    </g>
  </Hotspot>
}

fn pinked(width: F64) -> Text {
  count = scallop_count(width)
  half = width / F64(count) / 2.0
  "M0 0H{width}V{drop + 1.0}" + "l{-half} 4l{-half} -4".repeat(count) + "Z"
}

view LargeAwning(awning: Awning, frame: Frame) {
  live width = frame.x(awning.until()) - frame.x(awning.brought)

  <g
    id="awning-{awning.gift.name()}"
    class="awning"
    transform="translate({point(frame.x(awning.brought), frame.awning_top())})"
  >
    <rect class="dry" y={drop} width={@width} height={frame.floor - frame.awning_top() - drop}/>
    <path class="canvas" pathLength="1" d={canopy(@width)}/>
    <path class="stripes" d={stripes(@width)}/>
    // A pencil goes over its lines twice, and overshoots the corners.
    <path class="fine" d="M-2 1.5L{@width + 2.0} -1.5M-4 {drop - 1.0}L{@width + 4.0} {drop + 0.8}"/>
    <Label text={awning.gift.name()} x={@width / 2.0} y={drop + 20.0}/>
  </g>
}

fn scallop_count(width: F64) -> Int { (width / 9.0).round().to_int_clamped(1, 100) }

fn canopy(width: F64) -> Text {
  count = scallop_count(width)
  step = width / F64(count)
  "M0 {drop}L3 0H{width - 3.0}L{width} {drop}"
    + "q{point(-step / 2.0, 9.0)} {point(-step, 0.0)}".repeat(count)
}

// Every other scallop is shaded with a scribble.
fn stripes(width: F64) -> Text {
  count = scallop_count(width)
  var path = ""
  for i in 0..count by 2 {
    path += "M{point(F64(i) * width / F64(count) + 1.0, drop)}l2.5 -13l-.5 15l2 -15l0 15l1.5 -15l0 13"
  }

  path
}
