// Works out each instrument's sound, a sample at a time.
import math { tau }
import random
import ./music { Voice }

pub const sample_rate = 32_000

// The drums fall from head to tail on a pentatonic scale, so any two sound well together.
const pitches = [523.3, 440.0, 392.0, 329.6, 293.7, 261.6, 220.0, 196.0, 164.8, 146.8]

table length_of(voice: Voice) -> Int {
  :drum(_)      => sample_rate / 2
  :woodblock(_) => sample_rate / 8
  :cymbal       => sample_rate * 2
}

pub fn samples(voice: Voice) -> List<F32> {
  var rng = random.new(1), wave = List<F32>()
  for index in 0..length_of(voice) {
    seconds = F64(index) / F64(sample_rate)

    // The attack takes a millisecond, since a sudden start would click.
    attack = min(seconds * 1000.0, 1.0)
    wave.push(F32(attack * level(voice, seconds, rng.float() * 2.0 - 1.0)))
  }

  wave
}

fn level(voice: Voice, seconds: F64, noise: F64) -> F64 {
  match voice {
    :drum(foot) => drum(pitches[foot], seconds) + 0.1 * noise * decay(seconds, 130.0)
    :woodblock(foot) => woodblock(pitches[foot] * 2.0, seconds)
    :cymbal => cymbal(seconds, noise) + drum(73.4, seconds)
  }
}

// A skin is tightest as it's struck, so its pitch starts high and sags. Its overtones aren't whole
// multiples of its pitch, and they die away first.
fn drum(pitch: F64, seconds: F64) -> F64 {
  cycles = pitch * (seconds + 0.008 * (1.0 - decay(seconds, 55.0)))
  0.34 * sine(cycles) * decay(seconds, 13.0)
    + 0.1 * sine(cycles * 1.59) * decay(seconds, 32.0)
    + 0.06 * sine(cycles * 2.14) * decay(seconds, 45.0)
}

fn woodblock(pitch: F64, seconds: F64) -> F64 {
  (0.2 * sine(pitch * seconds) + 0.09 * sine(pitch * 2.76 * seconds)) * decay(seconds, 55.0)
}

fn cymbal(seconds: F64, noise: F64) -> F64 {
  shimmer = sine(6270.0 * seconds + 0.6 * sine(1133.0 * seconds) + 0.5 * sine(417.0 * seconds))
  (0.2 * noise + 0.07 * shimmer) * decay(seconds, 3.0)
}

fn sine(cycles: F64) -> F64 { (tau * cycles).sin() }
fn decay(seconds: F64, rate: F64) -> F64 { (-rate * seconds).exp() }

test "each sound is loud enough, leaves room for another, and dies away" {
  wave = samples(each(Voice.drum(0), :drum(9), :woodblock(0), :woodblock(9), :cymbal))
  expect wave.any(sample => sample > 0.2) and wave.all(sample => sample.abs() < 0.75)
  expect wave[wave.size - 50..].all(sample => sample.abs() < 0.001)
}

test "each foot has a drum and a woodblock of its own" {
  foot = each(1..10)
  expect pitches[foot] < pitches[foot - 1]
  expect samples(:drum(foot)) != samples(:drum(foot - 1))
  expect samples(:woodblock(foot)) != samples(:woodblock(foot - 1))
}
