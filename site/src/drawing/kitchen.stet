// The room under the roof.
import ../desk
import ../pointer { Hotspot }
import ../rules/calendar { hours_per_week }
import ./family
import ./frame { Frame }
import ./layout

pub view Kitchen(frame: Frame) {
  live is_glad = desk.roof.reach() == hours_per_week

  <g class="untouchable" transform="translate(0 {frame.floor - 2.0})">
    <g class="scenery">
      <g transform="translate({frame.left + 47.0})"><Stove is_lit={@is_glad}/></g>
      if layout.has_margins { <g transform="translate({frame.x(34)})"><Clock/></g> }
      <g transform="translate({frame.right() - 16.0})"><Bed/></g>
    </g>
    <g transform="translate({frame.middle()})">
      <Hotspot target={:person(:mira)} label="Mira" transform="translate(-34)">
        <family.Mira is_glad={@is_glad}/>
      </Hotspot>
      <Hotspot target={:person(:pim)} label="Pim" transform="translate(30)">
        <family.Pim is_glad={@is_glad}/>
      </Hotspot>
      <Table has_loaf={@is_glad}/>
      <Hotspot target={:person(:anton)} label="Anton" transform="translate(-112)">
        <family.Anton is_glad={@is_glad}/>
      </Hotspot>
      <Hotspot target={:person(:ilka)} label="Ilka" transform="translate(112) scale(-1 1)">
        <family.Ilka is_glad={@is_glad}/>
      </Hotspot>
      <g transform={if @is_glad { "translate(168) scale(-1 1)" } else { "translate(-160)" }}>
        <Hotspot target={:person(:cat)} label="The cat"><family.Cat/></Hotspot>
      </g>
    </g>
  </g>
}

view Table(has_loaf: Bool) {
  <path class="solid" d="M-84 -52H84v6H-84zM-68 -46L-65 0h3L-60 -46M68 -46L65 0h-3L60 -46"/>
  <path class="solid" d="M-44 -59h20q-1 7 -10 7t-10 -7M21 -58h18q-1 6 -9 6t-9 -6"/>
  if has_loaf {
    <path class="solid" d="M-18 -52C-21 -69 17 -69 14 -52zM-10 -62l3 4M-3 -63l3 4M4 -62l3 4"/>
  } else {
    <path class="solid" d="M-7 -52Q-8 -61 0 -62V-52zM5 -54h.1M10 -54h.1"/>
  }
}

view Stove(is_lit: Bool) {
  <path d="M-36 -62h72v5h-72zM-32 -57V-9H32V-57M-28 -9l-3 9M28 -9l3 9"/>
  <path d="M-25 -49h24v20h-24zM6 -49h19v32H6zM-25 -22h24M10 -36v6"/>
  <path d="M-26 -62V-122H-44M-14 -62V-126q0 -8 -8 -8H-44M-44 -137v18M-26 -96h12"/>
  <path d="M4 -62C0 -82 28 -82 24 -62M24 -68l9 -9M7 -75C6 -88 22 -88 21 -75"/>
  if is_lit {
    <path d="M-19 -32q-2 -5 2 -9q1 4 3 4q0 -5 3 -8q6 8 3 13M35 -83q-4 -6 1 -11t1 -11"/>
  }
}

view Clock() {
  <circle cy="-128" r="13"/>
  <path d="M0 -137v9l6 4M-4 -115v24m-2 0h4v9h-4zM4 -115v13"/>
  <circle cx="4" cy="-99" r="3"/>
}

view Bed() {
  <path d="M0 0V-62M-104 0V-46M-104 -16H0M-104 -22H0M-104 -34Q-70 -41 -34 -35V-22M-44 -36V-22"/>
  <path d="M-34 -32H0M-30 -32C-34 -46 -2 -50 -3 -32"/>
  <circle cy="-65" r="3"/>
  <circle cx="-104" cy="-49" r="3"/>
}
