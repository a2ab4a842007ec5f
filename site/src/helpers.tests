import ./music { Note }
import ./speaker { Speaker }

pub data SilentSpeaker {}

pub SilentSpeaker is Speaker {
  fn play(self, _notes: List<Note>) {}
}

pub fn sounding() -> List<Note> { Speaker.play.calls.last()?.args.notes else [] }

pub fn drum_times() -> List<Int> {
  sounding().filter(note => note.voice is :drum(_)).map(note => note.at)
}

pub fn woodblock_times() -> List<Int> {
  sounding().filter(note => note.voice is :woodblock(_)).map(note => note.at)
}
