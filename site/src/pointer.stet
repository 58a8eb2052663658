// What's being pointed at, by a mouse, a finger or the keyboard's focus.
import ./rules/calendar { Hour }
import ./story/spot { Spot }

pub var spot: Spot? = none
var hour_below: Hour? = none

// The hour that the drawing and the account are read at, if there is one.
pub live hour: Hour? = if @spot is some(it) and it.follows_the_hour() { @hour_below } else { none }

pub fn point_at(target: Spot) { @spot = target }

pub fn move_to(below: Hour?) { @hour_below = below }

pub fn leave() { @spot = none }

pub fn leave_from(target: Spot) {
  if @spot == target { leave() }
}

// Its children tell the story of `target`. With a label, the Tab key reaches it too.
pub view Hotspot(target: Spot, children: view(), label: Str? = none, ...g) {
  <g
    class="hotspot"
    class.pointed={@spot == target}
    role={if label is none { none } else { "img" }}
    aria-label={label}
    tabindex={if label is none { none } else { 0 }}
    on.pointerover={point_at(target)}
    on.focus={point_at(target)}
    on.blur={leave_from(target)}
    ...
  >
    children()
  </g>
}
