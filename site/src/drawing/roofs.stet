// The large roof, with its layers and their measurements.
import ../desk
import ../pointer { Hotspot, HourlySpot }
import ../rules/calendar { hours_per_week }
import ../rules/roof { Notch }
import ../story/figures
import ../story/swelling
import ./frame { Frame }
import ./layout
import ./lettering { Label }
import ./section { Section }
import ./swell

pub view Hatching() {
  <defs>
    <pattern
      id="timber"
      width="5"
      height="5"
      patternUnits="userSpaceOnUse"
      patternTransform="rotate(45)"
    >
      <rect width="5" height="5" fill="#e6f0ff"/>
      <path d="M1 0V5" stroke="#4a78b5" stroke-width="0.8"/>
    </pattern>
    <pattern id="sawdust" width="9" height="7" patternUnits="userSpaceOnUse">
      <path class="sawdust" d="M1 1h.1M6 2.5h.1M3.5 5.5h.1"/>
    </pattern>
    <pattern id="banknotes" width="44" height="44" patternUnits="userSpaceOnUse">
      <rect width="44" height="44" fill="#e6f0ff"/>
      for place in ["0 0", "22 22", "-22 22"] {
        <g transform="translate({place})" stroke="#4a78b5" stroke-width="0.7">
          <path d="M2 2h40v18H2zM6 7h7M6 10h5M31 15h7M33 12h5M20 8v6q5 0 5 -3t-5 -3"/>
          <circle cx="22" cy="11" r="6"/>
        </g>
      }
    </pattern>
  </defs>
}

pub view LargeRoof(section: Section) {
  <HourlySpot target={:shavings} label="What has spoiled">
    <path id="shavings" class="spoiled" d={section.spoiled()}/>
  </HourlySpot>
  for notch in desk.roof.notches key notch.purchase.purpose {
    if notch.depth(:banknotes) > 0 { <Strip section={section} notch={notch}/> }
  }
  <path class="wage" d={section.frame.gable(height: section.thickness)}/>
  <path class="wage" d={section.frame.gable()}/>
  <HourlySpot target={:roof} label="The roof">
    <path id="roof" class="saved" class.paper={desk.unit == :banknotes} d={section.saved()}/>
  </HourlySpot>
  if desk.revision.has_moves() { <Gain section={section}/> }
  if swell.amount == 0.0 and layout.has_margins { <Dimensions section={section}/> }
  if desk.unit == :banknotes and section.thickness > section.frame.eaves {
    <OffTheSheet frame={section.frame}/>
  }
}

// The roof with nothing moved, in outline, and whatever the redrawn one has beyond that.
view Gain(section: Section) {
  live unmoved = Section(desk.revision.unmoved.roof(:brandl), section.frame, swell.amount).saved()

  <clipPath id="beyond-unmoved">
    <path clip-rule="evenodd" d="M0 -5000H5000V5000H0Z{@unmoved}"/>
  </clipPath>
  <path class="gain untouchable" d={section.saved()} clip-path="url(#beyond-unmoved)"/>
  <path id="unmoved" class="untouchable" d={@unmoved}/>
}

view Strip(section: Section, notch: Notch) {
  match notch.purchase.purpose {
    :errand(errand) => <Hotspot target={:errand(errand)}>
      <path id="strip-{errand.name}" class="spent" d={section.strip(notch)}/>
    </Hotspot>
    :gift(gift) => <Hotspot target={:gift(gift)} label="{gift.title()} to {gift.receiver().title}">
      <path class="spent" d={section.strip(notch)}/>
      <path class="gift" class.penciled={gift.is_penciled()} d={section.strip(notch, hours: 8)}/>
    </Hotspot>
    :housekeeping => <path class="spent" d={section.strip(notch)}/>
  }
}

view OffTheSheet(frame: Frame) {
  live centimeters = swelling.centimeters(desk.roof.payday.notes.wage)

  <g
    id="off-the-sheet"
    class="untouchable"
    transform="translate({frame.left + 152.0} 70) rotate(-2)"
  >
    <path d="M-138 -40H-10L0 -54L10 -40H138V40H-138z"/>
    <Label text="At January’s scale, this roof is" x={0.0} y={-20.0}/>
    <Label text="{swelling.length_text(@centimeters)} thick" x={0.0} y={8.0} size={1.4}/>
    <Label text={swelling.comparison(@centimeters)} x={0.0} y={29.0}/>
  </g>
}

// The wage is measured at the left wall, and what became of it at the right one.
view Dimensions(section: Section) {
  live bread = desk.roof.friday.bread
  live layers = section.layers(desk.roof.friday)
  live spent_top = @layers.saved + @layers.spent

  <g class="dimensions" transform="translate({section.frame.left - 12.0} {section.frame.eaves})">
    <Dimension name="wage" slices={@bread.wage} from={0.0} to={@layers.wage()} x={-62.0}/>
  </g>
  <g
    class="dimensions"
    transform="translate({section.frame.x(hours_per_week) + 12.0} {section.frame.eaves})"
  >
    <Dimension name="spent" slices={@bread.spent} from={@layers.saved} to={@spent_top}/>
    <Dimension name="saved" slices={@bread.saved} from={0.0} to={@layers.saved}/>
    <Dimension name="spoiled" slices={@bread.spoiled} from={@spent_top} to={@layers.wage()}/>
  </g>
}

view Dimension(name: Str, slices: Int, from: F64, to: F64, x: F64 = 12.0) {
  live middle = -(from + to) / 2.0

  <g class="dimension tone-{name}">
    <path d="M-4 {-from}h8M0 {-from}V{-to}M-4 {-to}h8"/>
    <text x={x} y={@middle - 4.0}>{name}</text>
    <text class="amount" x={x} y={@middle + 12.0}>{figures.number(slices, :bread)}</text>
  </g>
}
