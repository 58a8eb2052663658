// How to read the drawing.
import widgets/shortcuts
import ../keys

pub view Guide() {
  <p>
    "The Brandls live in Tallow Lane, Varnow, and are paid in drells at noon each Friday. "
    "The left wall is that payday, and the right wall is the next. All of it is invented."
  </p>
  <ul>
    <li>
      <b><span class="swatch swatch-saved"></span>"Saved."</b>
      " The roof is as thick as the bread that the remaining money will buy. Where it ends, the rain comes in."
    </li>
    <li>
      <b class="tone-spent"><span class="swatch swatch-spent"></span>"Spent."</b>
      " Each purchase cuts a notch, and hangs below it on a tag. White tags can be dragged earlier. The one that ends the roof is only white if that would make it last longer."
    </li>
    <li>
      <b class="tone-spoiled"><span class="swatch swatch-spoiled"></span>"Spoiled."</b>
      " Rising prices shave the roof hour by hour. These three layers are always as thick as the wage."
    </li>
    <li>
      <b class="tone-gift"><span class="swatch gift"></span>"Gifts."</b>
      " Each awning is a notch in someone else’s roof, and is part of what they spent. A loaf’s worth covers four hours."
    </li>
    <li>
      <b class="tone-penciled"><span class="swatch penciled"></span>"Your gifts."</b>
      " Press “Pencil in a gift”, and choose who gives, who receives, how many loaves, and when they’re brought. "
      "They’re bought at payday noon, so they may get the giver wet, and they stop where any of that giver’s gifts would go unpaid. "
      "“Every week from here” asks for the same gift in each later week, and each copy can then be changed by itself. "
      "A violet awning over the Brandls’ table can be dragged either way. "
      "The roof has the credit for an hour first, then a recorded gift, then yours, oldest first."
    </li>
  </ul>
  <p>
    "The Tab key goes from story to story. On the sky, the roof, the shavings, the kitchen, a white tag or a violet awning, "
    "the arrow keys move by an hour, and Page Up and Page Down by a day. Escape abandons a drag."
  </p>
  <shortcuts.Sheet commands={keys.commands}/>
}
