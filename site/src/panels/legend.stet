// How to read the street.
import ../desk
import ../story/figures

pub view Legend() {
  live put_by = desk.year.put_by(:brandl, :bread)
  live left = desk.year.tally(:brandl, :bread).saved
  live redrawn = desk.year.revisions.count(it => it.redrawn.is_changed())

  <section id="legend" class="panel" aria-label="Who sheltered whom">
    <h2>"Who sheltered whom"</h2>
    <p class="chart">
      <span class="tone-gift">"──▶ a neighbor’s gift"</span><br/>"──▶ the Brandls’ gift"
      if desk.weeks.any(week => not week.offers.is_empty()) {
        <br/><span class="tone-penciled">"- -▶ a gift that you penciled in"</span>
      }
    </p>
    <p id="thrift">
      "The Brandls put by {figures.with_unit(@put_by, :bread)}’ worth in a thrift club. "
      "When it pays out at New Year, that buys {figures.number(@left, :bread)}."
    </p>
    if @redrawn > 0 {
      <button class="small" on.click={desk.put_all_back()}>
        "Put back {@redrawn.with_noun("redrawn week", "redrawn weeks")}"
      </button>
    }
  </section>
}
