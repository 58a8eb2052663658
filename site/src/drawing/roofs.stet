// The large roof, with its layers and their measurements.
import ../desk
import ../pointer { Hotspot }
import ../rules/calendar { hours_per_week }
import ../rules/roof { Notch }
import ../story/figures
import ./section { Section }

pub view Hatching() {
  <defs>
    <pattern
      id="timber"
      width="5"
      height="5"
      patternUnits="userSpaceOnUse"
      patternTransform="rotate(45)"
    >
      <rect width="5" height="5" fill="#e6f0ff"/>
      <path d="M1 0V5" stroke="#4a78b5" stroke-width="0.8"/>
    </pattern>
    <pattern id="sawdust" width="9" height="7" patternUnits="userSpaceOnUse">
      <path class="sawdust" d="M1 1h.1M6 2.5h.1M3.5 5.5h.1"/>
    </pattern>
  </defs>
}

pub view LargeRoof(section: Section) {
  <Hotspot target={:shavings}><path id="shavings" class="spoiled" d={section.spoiled()}/></Hotspot>
  for notch in desk.roof.notches key notch.purchase.purpose {
    if notch.depth(:banknotes) > 0 { <Strip section={section} notch={notch}/> }
  }
  <path class="wage" d={section.frame.gable(height: section.layers(desk.roof.payday).wage())}/>
  <path class="wage" d={section.frame.gable()}/>
  <Hotspot target={:roof}><path id="roof" class="saved" d={section.saved()}/></Hotspot>
  if not desk.revision.moves.is_empty() { <Gain section={section}/> }
  <Dimensions section={section}/>
}

// The roof as it really was, in outline, and whatever the redrawn one has beyond that.
view Gain(section: Section) {
  live recorded = Section(desk.revision.recorded.roof(:brandl), section.frame).saved()

  <clipPath id="beyond-recorded">
    <path clip-rule="evenodd" d="M0 -5000H5000V5000H0Z{@recorded}"/>
  </clipPath>
  <path class="gain untouchable" d={section.saved()} clip-path="url(#beyond-recorded)"/>
  <path id="recorded" class="untouchable" d={@recorded}/>
}

view Strip(section: Section, notch: Notch) {
  match notch.purchase.purpose {
    :errand(errand) => <Hotspot target={:errand(errand)}>
      <path id="strip-{errand.name}" class="spent" d={section.strip(notch)}/>
    </Hotspot>
    :favor(favor) => <Hotspot target={:favor(favor)} label="A gift to {favor.receiver.title}">
      <path class="spent" d={section.strip(notch)}/>
      <path class="gift" d={section.strip(notch, hours: 8)}/>
    </Hotspot>
    :housekeeping => <path class="spent" d={section.strip(notch)}/>
  }
}

// The wage is measured at the left wall, and what became of it at the right one.
view Dimensions(section: Section) {
  live bread = desk.roof.friday.bread
  live layers = section.layers(desk.roof.friday)
  live spent_top = @layers.saved + @layers.spent

  <g class="dimensions" transform="translate({section.frame.left - 12.0} {section.frame.eaves})">
    <Dimension name="wage" slices={@bread.wage} from={0.0} to={@layers.wage()} x={-62.0}/>
  </g>
  <g
    class="dimensions"
    transform="translate({section.frame.x(hours_per_week) + 12.0} {section.frame.eaves})"
  >
    <Dimension name="spent" slices={@bread.spent} from={@layers.saved} to={@spent_top}/>
    <Dimension name="saved" slices={@bread.saved} from={0.0} to={@layers.saved}/>
    <Dimension name="spoiled" slices={@bread.spoiled} from={@spent_top} to={@layers.wage()}/>
  </g>
}

view Dimension(name: Str, slices: Int, from: F64, to: F64, x: F64 = 12.0) {
  live middle = -(from + to) / 2.0

  <g class="dimension tone-{name}">
    <path d="M-4 {-from}h8M0 {-from}V{-to}M-4 {-to}h8"/>
    <text x={x} y={@middle - 4.0}>{name}</text>
    <text class="amount" x={x} y={@middle + 12.0}>{figures.number(slices, :bread)}</text>
  </g>
}
