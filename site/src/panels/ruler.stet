// The year along the foot of the sheet. Each week is a bar of its hours: roofed, under an awning or
// in the rain.
import icons { Icon }
import ../desk
import ../rules/calendar { hours_per_week, weeks_per_year }
import ../rules/week { Week }
import ../tour

pub view Ruler() {
  <nav class="ruler" aria-label="The year">
    <button class="play" on.click={tour.toggle()}>
      <Icon name={if tour.playback == :playing { icons.pause } else { icons.play }}/>
      {tour.playback.button_label}
    </button>
    <div class="steps">
      <button
        class="icon"
        aria-label="Previous week"
        disabled={desk.week_index == 0}
        on.click={desk.turn_to(desk.week_index - 1)}
      >
        <Icon name={icons.chevron_left}/>
      </button>
      <p id="date">
        <small>"Week {desk.week_index + 1}"</small>" {calendar.date_text(desk.week_index)}"
      </p>
      <button
        class="icon"
        aria-label="Next week"
        disabled={desk.week_index == weeks_per_year - 1}
        on.click={desk.turn_to(desk.week_index + 1)}
      >
        <Icon name={icons.chevron_right}/>
      </button>
    </div>
    <div class="weeks chart">
      for index, revision in desk.year.revisions key index { <Bar week={revision.redrawn}/> }
      <input
        type="range"
        aria-label="Week"
        aria-valuetext={calendar.date_text(desk.week_index)}
        min="1"
        max={weeks_per_year}
        value={desk.week_index + 1}
        on.input={desk.turn_to(value - 1)}
      />
    </div>
  </nav>
}

fn percent_of_week(hours: Int) -> F64 { (100.0 * F64(hours) / F64(hours_per_week)).round_to(1) }

view Bar(week: Week) {
  live covers = week.covers(:brandl)

  <div class="week" class.current={week.index == desk.week_index} aria-hidden="true">
    <span class="roofed" style.height="{percent_of_week(@covers.count(it => it is :roof))}%"></span>
    <span
      class="helped"
      style.height="{percent_of_week(@covers.count(it => it is :awning(:recorded(_))))}%"
    ></span>
    <span
      class="penciled"
      style.height="{percent_of_week(@covers.count(it => it is :awning(:penciled(_))))}%"
    ></span>
    if calendar.opens_month(week.index) {
      <small>{calendar.month_names[calendar.month_of(week.index)].first_bytes(3)}</small>
    }
  </div>
}
