// What's being pointed at, by a mouse, a finger or the keyboard's focus.
import ./keys
import ./press
import ./rules/calendar { Hour, hour_text, hours_per_week }
import ./story/spot { Spot }

const last_hour = hours_per_week - 1

pub var spot: Spot? = none
var hour_below: Hour? = none

// The hour that the drawing and the account are read at, if there is one.
pub live hour: Hour? = if @spot is some(it) and it.follows_the_hour() { @hour_below } else { none }

pub fn point_at(target: Spot) {
  lose_focus.stop()
  @spot = target
}

pub fn move_to(below: Hour?) { @hour_below = below }

pub fn leave() { @spot = none }

pub fn leave_from(target: Spot) {
  if @spot == target { leave() }
}

// The next story may be of another height, and move the controls below it.
pub action lose_focus(target: Spot) {
  restart if running

  await press.release()
  leave_from(target)
}

// Its children tell the story of `target`. It has no look or role, so most parts use a Hotspot.
pub view Pointable(target: Spot, children: view(), ...g) {
  <g
    on.pointerover={point_at(target)}
    // Turning the week drops a story, though the pointer may still be here.
    on.pointermove={point_at(target)}
    on.focus={point_at(target)}
    on.blur={lose_focus(target)}
    ...
  >
    children()
  </g>
}

// A part that lights up while its story is told. With a label, the Tab key reaches it too.
pub view Hotspot(
  target: Spot,
  children: view(),
  label: Str? = none,
  role: Literal = "img",
  ...Pointable,
) {
  <Pointable
    target={target}
    class="hotspot"
    class.pointed={@spot == target}
    role={if label is none { none } else { role }}
    aria-label={label}
    // Without a tabindex, Chromium would stop here for the sake of the focus handler.
    tabindex={if label is none { -1 } else { 0 }}
    ...
  >
    children()
  </Pointable>
}

// A hotspot whose story follows the hour. The keys move along it, as the pointer does.
pub view HourlySpot(target: Spot, label: Str, children: view()) {
  live at: Hour = @hour_below else 0

  <Hotspot
    target={target}
    label={label}
    role="slider"
    aria-valuemin="0"
    aria-valuemax={last_hour}
    aria-valuenow={@at}
    aria-valuetext={hour_text(@at)}
    on.focus={move_to(@at)}
    on.keydown={
      hours = keys.take_hours(event) else return
      point_at(target)
      move_to((@at + hours).clamp(0, last_hour))
    }
  >
    children()
  </Hotspot>
}
