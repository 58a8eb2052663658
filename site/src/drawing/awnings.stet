// What other hands have penciled in over the Brandls' table.
import ../rules/week { Awning }
import ./frame { Frame, point }
import ./lettering { Label }

const drop = 14.0

pub view LargeAwning(awning: Awning, frame: Frame) {
  live width = frame.x(awning.until()) - frame.x(awning.from())

  <g
    id="awning-{awning.gift.name()}"
    class="awning"
    transform="translate({point(frame.x(awning.from()), frame.awning_top())})"
  >
    <rect class="dry" y={drop} width={@width} height={frame.floor - frame.awning_top() - drop}/>
    <path class="canvas" pathLength="1" d={canopy(@width)}/>
    <path class="stripes" d={stripes(@width)}/>
    // A pencil goes over its lines twice, and overshoots the corners.
    <path class="fine" d="M-2 1.5L{@width + 2.0} -1.5M-4 {drop - 1.0}L{@width + 4.0} {drop + 0.8}"/>
    <Label text={awning.gift.name()} x={@width / 2.0} y={drop + 20.0}/>
  </g>
}

fn scallop_count(width: F64) -> Int { (width / 9.0).round().to_int_clamped(1, 100) }

fn canopy(width: F64) -> Text {
  count = scallop_count(width)
  step = width / F64(count)
  "M0 {drop}L3 0H{width - 3.0}L{width} {drop}"
    + "q{point(-step / 2.0, 9.0)} {point(-step, 0.0)}".repeat(count)
}

// Every other scallop is shaded with a scribble.
fn stripes(width: F64) -> Text {
  count = scallop_count(width)
  var path = ""
  for i in 0..count by 2 {
    path += "M{point(F64(i) * width / F64(count) + 1.0, drop)}l2.5 -13l-.5 15l2 -15l0 15l1.5 -15l0 13"
  }

  path
}
