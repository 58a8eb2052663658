// The handwritten labels in the sky, which say what the roof's lines mean.
import ../desk
import ../rules/calendar { hours_per_week }
import ./lettering { Label }
import ./section { Section }

// A layer is only labeled once it's this many slices thick, and so has room for its label.
const least_shavings = 50
const least_fall = 150

// A roof that ends before this hour needs the rising slope for its own label.
const least_reach = 68

// The highest that the arrow can start, with its label still on the sheet.
const sky_top = 24.0

pub view Remarks(section: Section) {
  frame = section.frame
  january = desk.year.revisions[0].unmoved.roof(:brandl).payday.bread.wage
  january_thickness = F64(january) * frame.slice_thickness
  hour = if desk.roof.reach() < least_reach { hours_per_week - 34 } else { 34 }

  <g class="untouchable">
    if desk.roof.friday.bread.spoiled >= least_shavings {
      <g class="tone-spoiled">
        <Sloping
          section={section}
          text="shaved off by rising prices"
          hour={hour}
          height={section.thickness + 9.0}
        />
      </g>
    }
    if january - desk.roof.payday.bread.wage >= least_fall {
      <g class="scenery">
        <path id="january" d={frame.gable(height: january_thickness)} stroke-dasharray="0.5 6"/>
        <Sloping
          section={section}
          text="January’s wage came up to here"
          hour={hour}
          height={january_thickness - 17.0}
        />
      </g>
    }
    if desk.roof.reach() < hours_per_week { <End section={section}/> }
  </g>
}

// Writing that follows the roof's slope.
view Sloping(section: Section, text: Str, hour: Int, height: F64) {
  frame = section.frame
  rise = if hour < hours_per_week / 2 { frame.pitch } else { -frame.pitch }
  slope = (-2.0 * rise / frame.width).atan().to_degrees()

  <g transform="translate({frame.above(hour, height)}) rotate({slope})">
    <Label text={text} x={0.0} y={0.0}/>
  </g>
}

view End(section: Section) {
  (frame, reach) = (section.frame, desk.roof.reach())
  top = max(frame.rafter(reach) - section.thickness - 16.0, sky_top)
  tip = frame.rafter(reach) - section.layers(desk.roof.purse_at(max(reach - 1, 0))).saved - 6.0

  <path id="end" stroke-width="1" d="M{frame.x(reach)} {top}V{tip}m-4 -7l4 7l4 -7"/>
  <Label
    text="the money runs out"
    x={(frame.x(reach) + 50.0).clamp(frame.left + 64.0, frame.right() - 60.0)}
    y={top - 7.0}
    size={0.9}
  />
}
