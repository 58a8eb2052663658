// Any household's week, drawn small.
import ../desk
import ../rules/week { Week }
import ../town/households { Household }
import ./frame { Frame, point }
import ./rain
import ./section { Section }

// A gift is marked for this long after its notch, so that it can be seen at a small size.
const gift_hours = 36

// A roof that's thicker than this is drawn faintly, so that it doesn't hide what stands behind it.
const towering = 150.0

pub view Cottage(week: Week, household: Household, frame: Frame, has_open_sky: Bool = false) {
  live section = Section(week.roof(household), frame, desk.swell)
  live rain_step = (3.0 / frame.hour_width()).ceil().to_int_clamped(1, 24)
  live rainfall =
    rain.indoors(frame, week.covers(household), frame.eaves - frame.pitch * 2.0, step: @rain_step)
  live awnings = week.awnings()

  <path class="solid room" d={frame.room()}/>
  <path d={frame.walls()}/>
  <path class="fittings" d={door_and_window(frame)}/>
  <path class="drizzle" d={@rainfall}/>
  <path class="spoiled untouchable" d={@section.spoiled()}/>
  <path
    class="saved untouchable"
    class.towering={@section.thickness > towering and not has_open_sky}
    d={@section.saved()}
  />
  for awning in @awnings key awning.favor {
    if awning.favor.giver == household {
      <path
        class="gift untouchable piece-{awning.favor.name}"
        d={@section.strip(awning.notch, hours: gift_hours)}
      />
    } else if awning.favor.receiver == household {
      <path
        class="shelter"
        d="M{point(frame.x(awning.from()), frame.awning_top())}L{point(frame.x(awning.until()), frame.awning_top())}"
      />
    }
  }
}

fn door_and_window(frame: Frame) -> Text {
  size = min(frame.width / 5.0, 10.0)
  door = "M{point(frame.left + size * 0.7, frame.floor)}v{-2.0 * size}h{size}v{2.0 * size}"
  window = "M{point(frame.left + size * 0.7, frame.eaves + size * 0.6)}h{size}v{size}h{-size}zm{size / 2.0} 0v{size}"
  door + window
}
