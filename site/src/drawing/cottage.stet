// Any household's week, drawn small.
import ../rules/week { Week }
import ../town/households { Household }
import ./frame { Frame, point }
import ./gift_lines { Route }
import ./rain
import ./section { Section }
import ./stacking
import ./swell
import ./towers { Haze }

// A gift is marked for this long after its notch, so that it can be seen at a small size.
const gift_hours = 36

pub const row_height = 5.4

pub view Cottage(week: Week, household: Household, frame: Frame, has_open_sky: Bool = false) {
  live section = Section(week.roof(household), frame, swell.amount)
  live rain_step = (3.0 / frame.hour_width()).ceil().to_int_clamped(1, 24)
  live rainfall =
    rain.indoors(frame, week.covers(household), frame.eaves - frame.pitch * 2.0, step: @rain_step)
  live gifts = week.awnings().filter(it => it.gift.giver() == household)
  live pieces = @gifts.map(it => (it.gift, @section.strip(it.notch, hours: gift_hours)))
  live saved = @section.saved()
  live is_tower = swell.has_begun and not has_open_sky

  <path class="solid room" d={frame.room()}/>
  <path d={frame.walls()}/>
  <path class="fittings" d={door_and_window(frame)}/>
  <path class="drizzle" d={@rainfall}/>
  <path class="spoiled untouchable" d={@section.spoiled()}/>
  <path class="saved untouchable" class.paper={@is_tower} d={@saved}/>
  for (gift, piece) in @pieces key gift {
    <path
      class="gift untouchable piece-{gift.name()}"
      class.penciled={gift.is_penciled()}
      d={piece}
    />
  }
  if @is_tower {
    <Haze outline={@saved + @pieces.map(it => it.1).join("")} frame={frame}/>
  }
  for shelter in shelters(week, household, frame) {
    <path class="shelter" class.penciled={shelter.gift.is_penciled()} d={shelter.path}/>
  }
}

pub fn shelters(week: Week, household: Household, frame: Frame) -> List<Route> {
  least_hours = (2.0 * row_height / frame.hour_width()).ceil().to_int_clamped()
  stacking.stack(week.awnings_over(household), least_hours).map(it => {
    y = frame.awning_top() + row_height * F64(it.row)
    (from, to) = (frame.x(it.awning.brought), frame.x(it.awning.until()))
    Route { gift: it.gift, path: "M{point(from, y)}L{point(to, y)}" }
  })
}

fn door_and_window(frame: Frame) -> Text {
  size = min(frame.width / 5.0, 10.0)
  door = "M{point(frame.left + size * 0.7, frame.floor)}v{-2.0 * size}h{size}v{2.0 * size}"
  window = "M{point(frame.left + size * 0.7, frame.eaves + size * 0.6)}h{size}v{size}h{-size}zm{size / 2.0} 0v{size}"
  door + window
}
