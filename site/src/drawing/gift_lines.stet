// The lines that are drawn for gifts, in a week or in the street.
import ../pointer { Hotspot }
import ../rules/gift { Gift }
import ./frame { point }
import ./swell

// The narrower strokes lie over all of the wider ones, so that of two lines the nearer answers.
const catch_widths = [12, 6, 3]

const bow = 16.0

// From the roof that a gift came out of, to where it arrived.
pub data Ends { from: (F64, F64), to: (F64, F64), is_penciled: Bool }

// A penciled line bows to one side, clear of any recorded one with the same ends.
pub fn Ends.curve(self) -> Text {
  (across, down) = (@to.0 - @from.0, @to.1 - @from.1)
  bend = if @is_penciled { bow / across.hypot(down) } else { 0.0 }
  (shift, middle) = (-down * bend, (@from.1 + @to.1) / 2.0 + across * bend)
  "M{point(@from.0, @from.1)}C{point(@from.0 + shift, middle)} {point(@to.0 + shift, middle)} {point(@to.0, @to.1)}"
}

// A line with a knot at one end, and an arrowhead at the other.
pub view Thread(ends: Ends) {
  (x, y) = ends.to
  barb = if y > ends.from.1 { -5.0 } else { 5.0 }

  <circle cx={ends.from.0} cy={ends.from.1} r="1.8" fill="currentColor"/>
  <path class="thread" class.dashed={ends.is_penciled} d={ends.curve()}/>
  <path d="M{point(x - 2.5, y + barb)}L{point(x, y)}L{point(x + 2.5, y + barb)}"/>
}

// A dark edge for a line of that width, by which it shows against the banknotes.
pub view Casing(path: Str, width: F64) {
  if swell.has_begun {
    <path class="casing" d={path} stroke-width={width + 1.6}/>
  }
}

// What's drawn for one gift, as a path.
pub data Route { key gift: Gift, path: Text }

// A line is too thin to hit, so the pointer lands on these unseen strokes. Draw them before
// anything else that has a story, which then keeps it where a line passes over.
pub view Catches(routes: [Route]) {
  for width in catch_widths {
    for route in routes {
      <Hotspot target={:gift(route.gift)}>
        <path d={route.path} stroke="transparent" stroke-width={width}/>
      </Hotspot>
    }
  }
}

pub fn label(gift: Gift) -> Text {
  from = if gift.is_penciled() { "Your gift from" } else { "From" }
  "{from} {gift.giver().mid_sentence()} to {gift.receiver().mid_sentence()}"
}
