import icons { Icon }
import widgets/dialog
import widgets/tabs
import widgets/tooltips
import ./applause { Applause }
import ./caption { Caption }
import ./dice { Dice, FairDice }
import ./drawing_panel { DrawingPanel }
import ./help { Help }
import ./keys
import ./lineup { Lineup, WildPicker }
import ./loss_notice { LossNotice }
import ./notebook { Notebook }
import ./player
import ./score { Score }
import ./session
import ./sliders { HoldSliders }
import ./speaker { Speaker, WebSpeaker }
import ./stage { Stage }
import ./transport { Transport }
import ./tuning_panel { TuningPanel }

with Speaker = WebSpeaker {}, Dice = FairDice {}

view Page() {
  <main class="dark" on.keydown={keys.press(event)}>
    <header>
      <h1>"The Centipede’s " <em>"Drum Roll"</em></h1>
      <Lineup/>
      <Toolbar/>
    </header>
    <LossNotice/>
    <tabs.Panel id="lineup" class="game">
      if session.level is :wild(number) { <WildPicker key={number} number={number}/> }
      <Stage/>
      <Caption/>
      <Desk/>
    </tabs.Panel>
    <dialog.ConfirmDialog/>
    <tooltips.Tooltips/>
  </main>
}

view Toolbar() {
  var shows_help = false

  <div class="toolbar">
    <ToolButton label="Start over" on.click={await ask_to_start_over()}>
      <Icon name={icons.rotate_ccw}/>
    </ToolButton>
    <ToolButton label="Mute" aria-pressed={player.is_muted} on.click={player.toggle_muted()}>
      <Icon name={if player.is_muted { icons.volume_x } else { icons.volume_2 }}/>
    </ToolButton>
    <ToolButton label="How to play" on.click={@shows_help = true}>"?"</ToolButton>
  </div>
  if @shows_help { <Help on.close={@shows_help = false}/> }
}

view ToolButton(label: Str, children: view(), ...button) {
  <button class="icon" aria-label={label} data-tip={label} ...>children()</button>
}

fn ask_to_start_over() {
  question = "Start {session.level.title()} over?"
  detail = "This clears its takes, threads and pauses. You keep your best stars, and any crown."
  if await dialog.confirm(question, detail: detail, accept: "Clear and start over") {
    session.start_over()
  }
}

view Desk() {
  <div class="desk">
    <section class="panel" aria-label="Score">
      <Transport/>
      if session.phase is :mapping { <HoldSliders/> }
      <Score/>
    </section>
    <section class="panel" aria-label="Your answer" tabindex="-1">
      match session.phase {
        :mapping => {
          <DrawingPanel/>
          <Notebook/>
        }
        :tuning => <TuningPanel/>
        :rolling => <Applause/>
      }
    </section>
  </div>
}
