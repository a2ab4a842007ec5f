// The player's threads in words, and the buttons that help with them and check them.
import icons { Icon }
import ./session
import ./words

pub view DrawingPanel() {
  <header class="panel-title">
    <h2>"Who waits for whom?"</h2>
    <button on.click={hint()}><Icon name={icons.lightbulb}/>"Hint"</button>
    <button disabled={session.threads.is_empty()} on.click={check()}>
      <Icon name={icons.check}/>"Check"
    </button>
  </header>
  if not session.game.was_hinted {
    <p>"A hint costs a star, unless it just says to press Check."</p>
  }
  <div class="links" tabindex="-1">
    if session.threads.is_empty() {
      <p>
        "Drag from one letter on the centipede to another, or tap both, to draw a thread. A foot only ever waits for feet nearer the head."
      </p>
    }
    for link in session.threads key (link.leader, link.follower) {
      <button
        class="small drawn"
        aria-label="Erase: {words.link_sentence(link)}"
        on.click={session.toggle_link(link)}
      >
        {words.link_sentence(link)}<Icon name={icons.x}/>
      </button>
    }
  </div>
}

// On a phone these buttons are far below the stage, where their answers are shown.
fn hint() {
  session.follow_drawing_hint()
  Window.scroll_into_view("stage")
}

fn check() {
  session.check()
  Window.scroll_into_view("stage")
}
