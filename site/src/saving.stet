// Keeps the player's progress in the browser's storage, which other tabs share, and which may be
// full or damaged.
import storage
import ./progress { Progress, read_or_salvage, read_save }

const save_key = "progress"

// `on.outside_change` runs as soon as another tab or damage has changed `progress`, which may be at
// the start of a `change`.
pub helper browser_save(on.outside_change) {
  live slot = storage.slot(save_key, Progress(), from_text: read_save, on.outside_change: sync())

  // The slot reports only the outside changes that it can read, and none after a save has failed.
  live watch = storage.watch(save_key, on.outside_change: sync())

  // What this tab shows, which includes any moves that there was no room to save.
  pub var progress = @slot.value

  // The save as this tab last read or wrote it. Wherever `progress` differs, it's unsaved.
  var baseline = @slot.value

  task record_crowns {
    run while @progress.has_crowns_to_judge()

    change(it => it.judge_crowns())
  }

  // Every change goes through here, since this tab may not have been told of damage or of a move.
  pub fn change<R: Owned>(make_change: pure fn(edit Progress) -> R) -> R {
    sync()
    answer = make_change(edit @progress)
    write()
    answer
  }

  pub fn dismiss_losses() {
    shown = copy @progress.losses
    change(it => it.dismiss(shown))
  }

  // Takes in what other tabs have saved, and writes what's left of a damaged save in its place.
  pub fn sync() {
    @slot.read_again()
    if @slot.is_unreadable or @slot.has_failed {
      // The slot's value isn't what's stored, since it couldn't read that or couldn't replace it.
      reading = read_or_salvage(Storage.get(:local, save_key))
      take_in(reading.progress)
      if reading.was_damaged { write() }
    } else {
      take_in(@slot.value)
    }
  }

  // The unsaved moves wait for this tab's next one, since the other tab may be about to save again.
  fn take_in(latest: Progress) {
    if latest == @baseline { return }
    var merged = copy latest
    merged.merge(@baseline, @progress)
    (@baseline, @progress) = (latest, merged)
    on.outside_change()
  }

  // The slot keeps a copy of a damaged text first, and tells the player if it can't save.
  fn write() {
    // Half a surrogate pair is read as U+FFFD, and the slot won't replace a text that isn't the one
    // that it read. So the stand-in is stored first.
    if Storage.get(:local, save_key) is some(text) and text.contains("\u{FFFD}") {
      _ = Storage.set(:local, save_key, text)
    }

    @slot.set(@progress)
    if not @slot.has_failed { @baseline = @progress }
  }
}
