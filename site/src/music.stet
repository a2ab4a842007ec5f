// Arranges strike times into something to play. The sound, the boots and the playhead all follow
// the same Piece. Its times are in milliseconds.
import ./timing { Foot }

pub type Voice = drum(foot: Foot) | woodblock(foot: Foot) | cymbal
pub type Ear = left | both | right
pub data Note { at: Int, voice: Voice, ear: Ear }

// One run through the fill.
type Pass { start: Int, end: Int, tick_length: Int }

pub type Piece { pub readonly notes: List<Note> = [], passes: List<Pass> = [] }

const rest_ticks = 6
const ring_time = 400

// Each foot's drum sounds once, on its own tick.
spec fn drums(notes: [Note], times: [Int], start: Int, tick_length: Int, ear: Ear) -> Bool {
  notes.size == times.size and every foot, note in notes {
    note.at == start + times[foot] * tick_length and note.voice == :drum(foot) and note.ear == ear
  }
}

pub fn alone(times: [Int], tick_length: Int) -> Piece {
  claim drums(result.notes, times, 0, tick_length, :both)

  var piece = Piece {}
  piece.add_pass(times, 0, tick_length, :both)
  piece
}

// The original is on woodblocks, so a late beat is heard as a tap and then a drum.
pub fn together(original: [Int], changed: [Int], tick_length: Int) -> Piece {
  claim drums(result.notes[original.size..], changed, 0, tick_length, :right)
  claim every foot, time in original {
    note = result.notes[foot]
    note.at == time * tick_length and note.voice == :woodblock(foot) and note.ear == :left
  }

  var piece = Piece {}
  for foot, time in original {
    piece.notes.push(Note { at: time * tick_length, voice: :woodblock(foot), ear: :left })
  }

  piece.add_pass(changed, 0, tick_length, :right)
  piece
}

pub fn in_turn(original: [Int], changed: [Int], tick_length: Int) -> Piece {
  spec first = result.notes[..original.size]
  spec start = result.passes[1].start
  claim drums(first, original, 0, tick_length, :left)
  claim drums(result.notes[original.size..], changed, start, tick_length, :right)
  claim every note in first { note.at + rest_ticks * tick_length <= start }

  var piece = Piece {}
  piece.add_pass(original, 0, tick_length, :left)
  piece.add_pass(changed, piece.last_beat() + rest_ticks * tick_length, tick_length, :right)
  piece
}

// An even roll goes round faster and faster without missing a beat, and ends on the cymbal.
pub fn finale(times: [Int]) -> Piece {
  beats = times.sorted()
  gap = beats[1] - beats[0]
  var piece = Piece {}
  for beat_length in [192, 144, 108, 84, 60, 60] {
    tick_length = beat_length / gap
    start = if piece.notes.is_empty() {
      0
    } else {
      piece.last_beat() + (gap - beats[0]) * tick_length
    }

    piece.add_pass(times, start, tick_length, :both)
  }

  piece.notes.push(Note { at: piece.last_beat() + 120, voice: :cymbal, ear: :both })
  piece
}

fn Piece.add_pass(edit self, times: [Int], start: Int, tick_length: Int, ear: Ear) {
  for foot, time in times {
    @notes.push(Note { at: start + time * tick_length, voice: :drum(foot), ear })
  }

  @passes.push(Pass { start, end: @last_beat(), tick_length })
}

fn Piece.last_beat(self) -> Int { @notes.map(note => note.at).max() else 0 }

pub fn Piece.length(self) -> Int { @last_beat() + ring_time }

// The notes that are still to come, timed from `start`.
pub fn Piece.notes_from(self, start: F64) -> List<Note> {
  skipped = start.to_int_clamped(0, @length())
  @notes.filter(note => note.at >= skipped).map(note => Note { ..note, at: note.at - skipped })
}

// Where the playhead is, in ticks.
pub fn Piece.tick_at(self, now: F64) -> F64 {
  pass = (@passes.first_where(pass => now <= F64(pass.end)) else @passes.last()) else return 0.0
  max(now - F64(pass.start), 0.0) / F64(pass.tick_length)
}

// The time since this foot's nearest strike, which is negative if that's still to come.
pub fn Piece.since_strike(self, foot: Foot, now: F64) -> F64? {
  strikes = @notes.filter(note => note.voice == :drum(foot) or note.voice is :cymbal)
  strikes.map(note => now - F64(note.at)).min_by(since => since.abs())
}

// Whether this foot has yet to strike in the last run through.
pub fn Piece.is_awaited(self, foot: Foot, now: F64) -> Bool {
  @notes.any(note => note.voice == :drum(foot) and F64(note.at) > now)
}
