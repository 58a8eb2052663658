// The sum beside the drawing, which shows that the parts add up to the wage.
import ../desk
import ../pointer
import ../rules/calendar { hour_text, hours_per_week }
import ../rules/tally { Tally }
import ../story/figures
import ../town/households { Household }

// The account follows the pointer: to a neighbor, to an hour, or to a house in the street.
fn pointed_account() -> (Text, Tally) {
  if pointer.spot is some(:house(index)) {
    return (
      "The Brandls, week {index + 1}",
      desk.weeks[index].roof(:brandl).friday.tally(desk.unit),
    )
  }

  household: Household = if pointer.spot is some(:neighbor(who)) { who } else { :brandl }
  if desk.scene == :street {
    return ("{household.title}, by New Year", desk.year.tally(household, desk.unit))
  }

  purse = desk.week.roof(household).purse_at(pointer.hour else hours_per_week)
  ("{household.title}, by {pointer.hour.map(hour_text) else "next payday"}", purse.tally(desk.unit))
}

pub view Account() {
  (title, tally) = pointed_account()

  <section id="account" class="panel" aria-label="Account">
    <h2>{title}</h2>
    <Sum tally={tally}/>
  </section>
}

view Sum(tally: Tally) {
  live parts = [("spent", tally.spent), ("saved", tally.saved), ("spoiled", tally.spoiled)]

  <div class="bar chart" aria-hidden="true">
    for (name, amount) in @parts key name {
      <span
        class="swatch-{name}"
        style.width="{100.0 * F64(amount) / F64(max(tally.wage, 1))}%"
      ></span>
    }
  </div>
  <dl>
    for (name, amount) in @parts key name {
      <div class="tone-{name}">
        <dt><span class="swatch swatch-{name}"></span>{name}</dt>
        <dd>{figures.number(amount, desk.unit)}</dd>
      </div>
    }
    <div class="total">
      <dt>"wage, {figures.noun(desk.unit)}"</dt>
      <dd>{figures.number(tally.wage, desk.unit)}</dd>
    </div>
  </dl>
}
