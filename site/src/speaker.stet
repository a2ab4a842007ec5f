// Sends notes to Web Audio. It's a port, so that a test can hear what the page plays.
import browser
import ./music { Ear, Note, Voice }
import ./synth

// A piece starts this many milliseconds after it's asked for, so its first note is never cut.
pub const lead_in = 80.0

pub port Speaker {
  // Plays these notes in place of whatever was playing.
  play(notes: List<Note>)
}

pub data WebSpeaker {}

pub WebSpeaker is Speaker {
  fn play(self, notes: List<Note>) { schedule(notes) }
}

// A browser allows sound only after a click or a key press, so this is made for the first piece.
var audio: AudioContext? = none
var output: DynamicsCompressorNode? = none
var buffers = Map<Voice, AudioBuffer>()

table pan_of(ear: Ear) -> F64 {
  :left  => -0.7
  :both  => 0.0
  :right => 0.5
}

// How many seconds after a piece is asked for this note sounds.
fn seconds_until(note: Note) -> F64 { (lead_in + F64(note.at)) / 1000.0 }

fn schedule(notes: [Note]) {
  if @output is some(playing) { playing.disconnect() }
  @output = none
  if notes.is_empty() { return }
  if @audio is none and window.supports("AudioContext") { @audio = AudioContext() }
  context = @audio else return
  wake(context)
  for note in notes { prepare(note.voice) }

  // The compressor keeps feet that strike together from clipping.
  limiter = DynamicsCompressorNode(context, threshold: -9, knee: 6, ratio: 12)
  limiter.connect(context.destination)
  @output = limiter
  start = context.current_time
  for note in notes {
    source = AudioBufferSourceNode(context, buffer: @buffers.get(note.voice))
    panner = StereoPannerNode(context, pan: pan_of(note.ear))
    source.connect(panner)
    panner.connect(limiter)
    source.start(start + seconds_until(note))
  }
}

fn prepare(voice: Voice) {
  if @buffers.has(voice) { return }
  wave = synth.samples(voice)
  buffer = AudioBuffer(length: wave.size, sample_rate: synth.sample_rate)
  buffer.copy_to_channel(wave, 0)
  @buffers[voice] = buffer
}

// A phone suspends its audio after a call. If it won't resume, the score still shows every beat.
action wake(context: AudioContext) {
  overlap if running

  await context.resume() catch _ { return }
}
