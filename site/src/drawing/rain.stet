// Rain falls on each hour that has no roof, and stops at an awning or at the floor.
import ../rules/week { Cover }
import ./awnings
import ./frame { Frame, point }
import ./stacking { Hung }

// Each streak starts at its own height, so that the drops don't fall in rows.
fn streak(frame: Frame, hour: Int, from: F64, to: F64) -> Text {
  stagger = F64(hour * hour * 7 % 23) * frame.width / 500.0
  "M{point(frame.x(hour) + frame.hour_width() / 2.0, min(from + stagger, to))}V{to.to_fixed(1)}"
}

// Streaks from `sky` down to the floor. A shower has one in its first hour, however short it is,
// and then one every `step` hours.
pub fn indoors(frame: Frame, covers: [Cover], sky: F64, step: Int = 1) -> Text {
  var path = "", next_streak = 0
  for hour, cover in covers {
    if cover is not :rain {
      next_streak = hour + 1
    } else if hour == next_streak {
      path += streak(frame, hour, sky, frame.floor)
      next_streak += step
    }
  }

  path
}

fn on_awnings(frame: Frame, covers: [Cover], hung: [Hung]) -> Text {
  var path = ""
  for hour, cover in covers {
    if hung.first_where(it => cover == :awning(it.gift)) is some(top) {
      path += streak(frame, hour, 0.0, awnings.top_of(top.row, frame))
    }
  }

  path
}

pub view Rain(frame: Frame, covers: [Cover], hung: [Hung]) {
  <linearGradient
    id="rainfall"
    gradientUnits="userSpaceOnUse"
    x1="0"
    x2="0"
    y1="0"
    y2={frame.floor}
  >
    <stop offset="0" stop-color="white" stop-opacity="0.05"/>
    <stop offset="0.4" stop-color="white" stop-opacity="0.4"/>
    <stop offset="0.8" stop-color="white" stop-opacity="0.95"/>
  </linearGradient>
  <path class="rain" d={on_awnings(frame, covers, hung)}/>
  <path id="rain" class="rain" d={indoors(frame, covers, 0.0)}/>
}
