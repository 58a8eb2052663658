// The handwritten note in the sheet's margin, and the plain facts under it.
import ../desk
import ../drawing/lettering { Writing }
import ../pointer
import ../story/story { Story }

fn pointed_story() -> Story? {
  story.of_spot(desk.week, try pointer.spot, pointer.hour, desk.unit)
}

pub view Margin() {
  live told = pointed_story() else story.of_week(desk.week, desk.unit)

  <section id="story" class="panel" aria-label="The story">
    <h2>{@told.heading}</h2>
    <blockquote><Writing text={@told.note}/></blockquote>
    <p>{@told.facts}</p>
    if pointer.spot is none { <p class="hint">"Point anywhere for the story."</p> }
  </section>
}
