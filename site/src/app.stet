import ./desk
import ./drawing/lettering { Writing }
import ./drawing/street { Street }
import ./drawing/week_drawing { WeekDrawing }
import ./keys
import ./panels/account { Account }
import ./panels/controls { Controls }
import ./panels/gifts { YourGifts }
import ./panels/legend { Legend }
import ./panels/margin { Margin }
import ./panels/ruler { Ruler }
import ./panels/what_if { WhatIf }
import ./rules/year { Year }
import ./typing

// Typed loaves are taken first. Penciling isn't listed, since taking them is itself a penciling.
claim before Year.move() { typing.take_loaves called }
claim before Year.put_back() { typing.take_loaves called }
claim before Year.repeat() { typing.take_loaves called }
claim before Year.rub_out() { typing.take_loaves called }

view Page() {
  <main
    class="blueprint dark"
    class.giving={desk.scene == :week and gifts.is_pad_open}
    on.keydown={keys.press(event)}
  >
    <header>
      <hgroup>
        <h1><Writing text="A Roof Until Friday"/></h1>
        <p>
          "A year of runaway prices. Each wage is a roof, as thick as "
          if desk.unit == :bread { "what it will still buy." } else { "its pile of banknotes." }
        </p>
      </hgroup>
      <Controls/>
    </header>
    <div class="stage chart">
      if desk.scene == :week { <WeekDrawing/> } else { <Street/> }
    </div>
    <aside>
      <Margin/>
      <div class="figures">
        if desk.scene == :week {
          <WhatIf/>
          <YourGifts/>
        } else {
          <Legend/>
        }
        <Account/>
      </div>
    </aside>
    <Ruler/>
  </main>
}
