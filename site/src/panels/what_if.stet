// What buying earlier would have saved.
import ../desk
import ../rules/revision { Revision }
import ../rules/tally { Unit }
import ../story/figures
import ../town/errands { Errand }

fn saving_text(revision: Revision, unit: Unit) -> Text {
  "{figures.with_unit(revision.saving(unit), unit)} of roof saved."
}

fn reach_text(revision: Revision) -> Text {
  reach = figures.reach_text(revision.redrawn.roof(:brandl).reach())
  gained = revision.hours_gained()
  if gained == 0 {
    "It still {reach}."
  } else {
    "It now {reach}, {gained.with_noun("hour", "hours")} later."
  }
}

pub view WhatIf() {
  live has_moves = desk.revision.has_moves()
  live can_hurry = Errand.all.any(it => desk.revision.can_move(it) and desk.revision.hour(it) > 0)

  <section id="what-if" class="panel" aria-label="What if">
    <h2>"What if they had run faster?"</h2>
    <p role="status">
      if @has_moves {
        <strong>{saving_text(desk.revision, desk.unit)}</strong>
        " {reach_text(desk.revision)}"
      } else if @can_hurry {
        "Drag a white tag to the left, to make that purchase before its price went up."
      } else {
        "Their gifts leave so little that no purchase can be made earlier."
      }
    </p>
    <div class="row">
      <button
        class="small"
        disabled={not @can_hurry}
        on.click={for errand in Errand.all { desk.move(errand, 0) }}
      >
        "All on payday"
      </button>
      <button class="small" disabled={not @has_moves} on.click={desk.put_back()}>"Put back"</button>
    </div>
  </section>
}
