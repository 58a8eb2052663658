import ./drawing/lettering { Writing }
import ./drawing/week_drawing { WeekDrawing }
import ./panels/account { Account }
import ./panels/margin { Margin }
import ./panels/ruler { Ruler }

view Page() {
  <main class="blueprint dark">
    <header>
      <hgroup>
        <h1><Writing text="A Roof Until Friday"/></h1>
        <p>
          "One family’s year of runaway prices. Each wage is a roof, as thick as what it will still buy."
        </p>
      </hgroup>
    </header>
    <div class="stage"><WeekDrawing/></div>
    <aside><Margin/><Account/></aside>
    <Ruler/>
  </main>
}
