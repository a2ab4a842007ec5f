// The player's threads in words, and the button that checks them.
import icons { Icon }
import ./pen
import ./session
import ./words

pub view DrawingPanel() {
  <header class="panel-title">
    <h2>"Who waits for whom?"</h2>
    <button disabled={session.threads.is_empty()} on.click={check()}>
      <Icon name={icons.check}/>"Check"
    </button>
  </header>
  <div class="links" tabindex="-1">
    if session.threads.is_empty() {
      <p>
        "Drag from one letter on the centipede to another, or tap both, to draw a thread. A foot only ever waits for feet nearer the head."
      </p>
    }
    for link in session.threads key (link.leader, link.follower) {
      <button
        class="small drawn"
        aria-label="Erase: {words.link_sentence(link)}"
        on.click={session.toggle_link(link)}
      >
        {words.link_sentence(link)}<Icon name={icons.x}/>
      </button>
    }
  </div>
}

// On a phone the button is far below the stage, where the verdict is shown.
fn check() {
  pen.cancel()
  session.check()
  Window.scroll_into_view("stage")
}
