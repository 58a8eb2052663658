import ./drawing/lettering { Writing }

view Page() {
  <main class="sheet">
    <header>
      <hgroup>
        <h1><Writing text="A Roof Until Friday"/></h1>
        <p>"The Brandls’ year of runaway prices · Tallow Lane, Varnow"</p>
      </hgroup>
    </header>
  </main>
}
