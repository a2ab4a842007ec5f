import ./speaker { Speaker, WebSpeaker }
import ./stage { Stage }
import ./transport { Transport }

with Speaker = WebSpeaker {}

view Page() {
  <main class="dark">
    <header>
      <h1>"The Centipede’s " <em>"Drum Roll"</em></h1>
    </header>
    <Stage/>
    <Transport/>
  </main>
}
