// The handwritten note in the sheet's margin, and the plain facts under it.
import ../desk
import ../drawing/lettering { Writing }
import ../story/story

pub view Margin() {
  live told = story.of_week(desk.week)

  <section id="story" class="panel" aria-label="The story">
    <h2>{@told.heading}</h2>
    <blockquote><Writing text={@told.note}/></blockquote>
    <p>{@told.facts}</p>
  </section>
}
