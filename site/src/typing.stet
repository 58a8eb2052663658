// The field for a gift's loaves. What's typed there waits, with the gift that it was typed for,
// until Enter or until the reader goes on to something else.
import ./desk
import ./interruptions { make_way_for }
import ./pointer
import ./press
import ./rules/gift { Offer, Pair }

// It's for a gift of the week that's on the desk, and hasn't yet taken effect.
type Typed { pair: Pair, loaves: Int }

var typed: Typed? = none

fn keep(pair: Pair, loaves: Int) {
  make_way_for(:typing)
  @typed = Typed { pair, loaves }
}

// Does what Enter would.
pub fn take_loaves() {
  Typed { pair, loaves } = @typed.take() else return
  desk.set_loaves(pair, loaves)
}

// The number can bring a notice or drop a report, which moves the buttons below them.
action finish() {
  skip if running

  if not press.is_down { return take_loaves() }
  await press.release()

  // The press may have been for another story than the gift's.
  asked = pointer.spot
  take_loaves()
  if asked is some(spot) { pointer.point_at(spot) }
}

pub view LoavesField(offer: Offer, ...input) {
  var entry: Int = offer.loaves

  task follow_gift {
    run while @typed is none
    restart on offer.loaves

    @entry = offer.loaves
  }

  <input
    type="number"
    inputmode="numeric"
    aria-label="Loaves"
    min="1"
    value={edit @entry}
    on.focus={make_way_for(:entering_field)}
    // Text that isn't a whole number leaves the gift as it is, and Stet says what's wrong with it.
    on.input={keep(offer.pair, value.to_int() else offer.loaves)}
    // There's no change event if the text is back at what it was when the focus came.
    on.keydown.enter={finish()}
    on.change={finish()}
    on.blur={finish()}
    ...
  />
}
