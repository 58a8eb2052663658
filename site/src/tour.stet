// Playing the year. It hurries through most weeks, and stops at the turning points for long enough
// that their diary can be read.
import ./desk
import ./interruptions { make_way_for }
import ./press
import ./rules/calendar { WeekIndex, weeks_per_year }

pub table Playback | button_label: Str {
  stopped          | "Play the year"
  playing          | "Pause"
  paused           | "Play on"
}

const turning_points: List<WeekIndex> = [0, 6, 14, 19, 25, 30, 35, 38, 40, 43, 47, 50]

pub var playback = Playback.stopped

pub fn toggle() {
  make_way_for(:pressing_play)
  if @playback == :playing { return pause() }
  if @playback == :stopped or is_at_end() { desk.turn_to(0) }
  @playback = :playing
}

pub fn pause() {
  if @playback == :playing { @playback = :paused }
}

fn is_at_end() -> Bool { desk.week_index == weeks_per_year - 1 }

task play {
  run while @playback == :playing

  while not is_at_end() {
    await sleep(if turning_points.has(desk.week_index) { 5s } else { 350ms })

    // Another week's story could move a control from under the pointer.
    if press.is_down { await press.release() } else { desk.advance() }
  }

  @playback = :stopped
}
