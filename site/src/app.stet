import ./desk
import ./drawing/lettering { Writing }
import ./drawing/week_drawing { WeekDrawing }
import ./panels/account { Account }
import ./panels/controls { Controls }
import ./panels/margin { Margin }
import ./panels/ruler { Ruler }
import ./panels/what_if { WhatIf }

view Page() {
  <main class="blueprint dark" on.keydown.escape={desk.cancel_drag()}>
    <header>
      <hgroup>
        <h1><Writing text="A Roof Until Friday"/></h1>
        <p>"A year of runaway prices. Each wage is a roof, as thick as what it will still buy."</p>
      </hgroup>
      <Controls/>
    </header>
    <div class="stage"><WeekDrawing/></div>
    <aside><Margin/><WhatIf/><Account/></aside>
    <Ruler/>
  </main>
}
