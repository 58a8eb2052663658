// The handwritten note in the sheet's margin, and the plain facts under it.
import ../desk
import ../drawing/lettering { Writing }
import ../pointer
import ../story/story { Story }
import ../story/street_story

fn pointed_story() -> Story? {
  spot = try pointer.spot
  match desk.scene {
    :week => story.of_spot(desk.revision, spot, pointer.hour, desk.unit)
    :street => street_story.of_spot(desk.weeks, spot, desk.unit)
  }
}

fn whole_story() -> Story {
  match desk.scene {
    :week => story.of_week(desk.weeks, desk.week_index, desk.unit)
    :street => street_story.of_year(desk.weeks, desk.unit)
  }
}

table hint(scene: desk.Scene) -> Str {
  :week   => "Point anywhere for the story."
  :street => "Click a house to open its week."
}

pub view Margin() {
  live told = pointed_story() else whole_story()

  <section
    id="story"
    class="panel"
    class.redrawn={desk.year.revisions.any(it => it.redrawn.is_changed())}
    aria-label="The story"
    aria-live="polite"
  >
    <h2>{@told.heading}</h2>
    if @told.preface is some(preface) { <p class="preface">{preface}</p> }
    <blockquote><Writing text={@told.note}/></blockquote>
    <p>{@told.facts}</p>
    if pointer.spot is none { <p class="hint">{hint(desk.scene)}</p> }
  </section>
}
