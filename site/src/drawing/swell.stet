// The roofs swell when the unit is switched to banknotes, and shrink back in bread.
import ../desk

const swelling_ms = 1300.0

// How far they have swollen, from 0 in bread to 1 in banknotes.
pub var amount = 0.0

pub live has_begun = @amount > 0.0

task follow_unit {
  restart on desk.unit

  (from, to) = (@amount.cbrt(), if desk.unit == :bread { 0.0 } else { 1.0 })
  if from != to and not Window.matches_media("(prefers-reduced-motion: reduce)") {
    start = await Window.next_frame()
    loop {
      progress = ((await Window.next_frame()) - start) / swelling_ms
      if progress >= 1.0 { break }

      // The cube gives most of the time to the part of the growth that's still on the sheet.
      @amount = (from + (to - from) * progress).powi(3)
    }
  }

  @amount = to
}
