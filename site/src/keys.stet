// The keyboard shortcuts.
import widgets/shortcuts { Command }
import ./desk
import ./drag
import ./rules/calendar { hours_per_week }
import ./tour

pub type Shortcut = previous_week | next_week | switch_scene | switch_unit | play

pub live commands: List<Command<Shortcut>> = [
  Command { id: :previous_week, label: "Previous week", keys: "[" },
  Command { id: :next_week, label: "Next week", keys: "]" },
  Command { id: :switch_scene, label: "One week or the street", keys: "s" },
  Command { id: :switch_unit, label: "Bread or banknotes", keys: "b" },
  Command { id: :play, label: "Play or pause the year", keys: "p" },
]

var listener = shortcuts.Listener()

pub fn press(event: KeyEvent) {
  if event.key == "Escape" { drag.abandon() }
  shortcut = @listener.press(event, @commands) else return
  match shortcut {
    :previous_week => desk.turn_to(desk.week_index - 1)
    :next_week => desk.turn_to(desk.week_index + 1)
    :switch_scene => desk.show(if desk.scene == :week { :street } else { :week })
    :switch_unit => desk.measure_in(if desk.unit == :bread { :banknotes } else { :bread })
    :play => tour.toggle()
  }
}

// How far a key moves a slider along the week. If it's such a key, nothing else gets it.
pub fn take_hours(event: KeyEvent) -> Int? {
  hours = match event.key {
    "ArrowLeft" | "ArrowDown" => -1
    "ArrowRight" | "ArrowUp" => 1
    "PageDown" => -24
    "PageUp" => 24
    "Home" => -hours_per_week
    "End" => hours_per_week
    else => return none
  }

  event.prevent_default()
  event.stop_propagation()
  hours
}
