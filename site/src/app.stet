import ./stage { Stage }

view Page() {
  <main class="dark">
    <header>
      <h1>"The Centipede’s " <em>"Drum Roll"</em></h1>
    </header>
    <Stage/>
  </main>
}
