// Says what a damaged save has cost, until it's dismissed.
import ./session
import ./words

pub view LossNotice() {
  live report = words.loss_report(session.save.progress.losses)

  // A screen reader may skip an alert that's there as the page opens, but it reads the focus.
  task focus_on_opening {
    await next_draw()
    if not @report.is_empty() { Window.focus("loss-report") }
  }

  task bring_into_view {
    run while not @report.is_empty()
    restart on @report

    Window.scroll_into_view("losses")
  }

  if not @report.is_empty() {
    <div id="losses" class="alert warning losses">
      <p id="loss-report" role="alert" tabindex="0">{@report}</p>
      <button on.click={session.save.dismiss_losses()}>"Dismiss"</button>
    </div>
  }
}
