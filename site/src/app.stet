import ./caption { Caption }
import ./drawing_panel { DrawingPanel }
import ./notebook { Notebook }
import ./score { Score }
import ./sliders { HoldSliders }
import ./speaker { Speaker, WebSpeaker }
import ./stage { Stage }
import ./transport { Transport }

with Speaker = WebSpeaker {}

view Page() {
  <main class="dark">
    <header>
      <h1>"The Centipede’s " <em>"Drum Roll"</em></h1>
    </header>
    <Stage/>
    <Caption/>
    <div class="desk">
      <section class="panel" aria-label="Score">
        <Transport/>
        <HoldSliders/>
        <Score/>
      </section>
      <section class="panel" aria-label="Your answer" tabindex="-1">
        <DrawingPanel/>
        <Notebook/>
      </section>
    </div>
  </main>
}
