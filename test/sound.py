#!/usr/bin/env python3
"""Plays a take on the built page in Chromium, records its sound, and finds the beats in it.

The page tests stop at the Speaker port. This covers the rest of the way, through Web Audio.
"""
import chromium

RATE = 32_000
# Pip with C held for 3 ticks. A tick is 110 ms, and a piece starts after 80.
EXPECTED = [(300, "both"), (520, "both"), (850, "left"), (1070, "left"),
            (1180, "right"), (1400, "right")]
# The page's compressor delays everything by 6 ms, and a beat takes a moment to get loud.
MOST_LAG_MS = 10

# Gives the page an AudioContext that records. Its clock stands still until `recording` is called.
RECORDER = """
let context;
window.AudioContext = function () { return context = new OfflineAudioContext(2, 2 * RATE, RATE); };

async function recording() {
  const sound = await context.startRendering();
  return [0, 1].map(ear => [...sound.getChannelData(ear)]);
}
""".replace("RATE", str(RATE))


def record():
    """Returns the samples of the left ear and of the right."""
    with chromium.open_tab(RECORDER) as tab:
        # The original is started first, and moving a snail has to silence it.
        return tab.ask('await press("Listen", "Hold C", "Listen"); await recording()')


def peaks(samples):
    """The loudest sample in each millisecond."""
    step = RATE // 1000
    return [max(map(abs, samples[at:at + step])) for at in range(0, len(samples), step)]


def find_beats(left, right):
    """Each millisecond at which it suddenly gets loud, and the ear in which that's louder."""
    either = list(map(max, left, right))
    beats = []
    for at in range(20, len(either)):
        is_sudden = either[at] > max(0.05, 2 * max(either[at - 20:at - 3]))
        if is_sudden and (not beats or at > beats[-1][0] + 30):
            balance = sum(left[at:at + 10]) / sum(right[at:at + 10])
            beats.append((at, "left" if balance > 2 else "right" if balance < 0.5 else "both"))

    return beats


def main():
    left, right = map(peaks, record())
    beats = find_beats(left, right)
    print(f"heard {beats}\nexpected {EXPECTED}")
    assert len(beats) == len(EXPECTED), "a beat is missing or extra"
    for (heard_at, heard_ear), (at, ear) in zip(beats, EXPECTED):
        assert at <= heard_at <= at + MOST_LAG_MS, f"the beat at {at} ms is out of time"
        assert heard_ear == ear, f"the beat at {at} ms is in the wrong ear"

    assert max(left + right) < 1, "the sound clips"


main()
