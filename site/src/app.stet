import ./applause { Applause }
import ./caption { Caption }
import ./drawing_panel { DrawingPanel }
import ./notebook { Notebook }
import ./score { Score }
import ./session
import ./sliders { HoldSliders }
import ./speaker { Speaker, WebSpeaker }
import ./stage { Stage }
import ./transport { Transport }
import ./tuning_panel { TuningPanel }

with Speaker = WebSpeaker {}

view Page() {
  <main class="dark">
    <header>
      <h1>"The Centipede’s " <em>"Drum Roll"</em></h1>
    </header>
    <Stage/>
    <Caption/>
    <div class="desk">
      <section class="panel" aria-label="Score">
        <Transport/>
        if session.phase is :mapping { <HoldSliders/> }
        <Score/>
      </section>
      <section class="panel" aria-label="Your answer" tabindex="-1">
        match session.phase {
          :mapping => {
            <DrawingPanel/>
            <Notebook/>
          }
          :tuning => <TuningPanel/>
          :rolling => <Applause/>
        }
      </section>
    </div>
  </main>
}
