// Keyboard shortcuts.
import widgets/shortcuts { Command, Keys }
import ./notation { letter }
import ./pen
import ./player
import ./session
import ./timing { Foot }

pub type Shortcut = listen | mute | cancel | undo | hold(foot: Foot) | thread(foot: Foot)

var listener = shortcuts.Listener()

// The shortcuts for a centipede that has this many feet to hold.
pub fn commands(feet: Size) -> List<Command<Shortcut>> {
  var all: List<Command<Shortcut>> = [
    Command { id: :listen, label: "Listen, or stop", keys: "l" },
    Command { id: :mute, label: "Mute", keys: "m" },
    Command { id: :cancel, label: "Drop a half-drawn thread", keys: "escape" },
    Command { id: :undo, label: "Undo the latest change", keys: "mod+z" },
  ]
  for foot in 0..feet {
    name = letter(foot)
    all.push(Command { id: :hold(foot), label: "Hold foot {name}", keys: chord(name) })
    all.push(Command {
      id: :thread(foot),
      label: "Start or end a thread at {name}",
      keys: chord("shift+{name}"),
    })
  }

  all
}

fn chord(text: Str) -> Keys { Keys.of(text.lower_ascii()) else panic("not a shortcut") }

pub fn press(event: KeyEvent) {
  feet = if session.phase is :mapping { session.feet } else { 0 }
  shortcut = @listener.press(event, commands(feet)) else return

  // The listener hears a repeat too, or the browser would take it to undo typing in Wild No.
  if event.repeat { return }
  match shortcut {
    :listen => session.play_or_stop()
    :mute => player.toggle_muted()
    :cancel => pen.cancel()
    :undo => session.undo()
    :hold(foot) => session.toggle_hold(foot)
    :thread(foot) => pen.pick(foot)
  }
}
