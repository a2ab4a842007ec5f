#!/usr/bin/env python3
"""Plays a take on the built page in Chromium, records its sound, and finds the beats in it.

The page tests stop at the Speaker port. This covers the rest of the way, through Web Audio.
"""
import array
import functools
import http.server
import os
import pathlib
import queue
import shutil
import signal
import subprocess
import sys
import tempfile
import threading

RATE = 32_000
# Pip with C held for 3 ticks. A tick is 110 ms, and a piece starts after 80.
EXPECTED = [(300, "both"), (520, "both"), (850, "left"), (1070, "left"),
            (1180, "right"), (1400, "right")]
# The page's compressor delays everything by 6 ms, and a beat takes a moment to get loud.
MOST_LAG_MS = 10

# Gives the page an AudioContext that records, presses its buttons, and posts the recording back.
RECORDER = """
let context;
window.AudioContext = function () { return context = new OfflineAudioContext(2, 2 * RATE, RATE); };

async function until(find) {
  while (!find()) await new Promise(done => setTimeout(done, 20));
  return find();
}

(async () => {
  // The original is started first, and moving a snail has to silence it.
  (await until(() => document.querySelector("button.play"))).click();
  await until(() => context);
  document.querySelector('[aria-label="Hold C"]').click();
  await until(() => document.querySelector(".snail"));
  document.querySelector("button.play").click();
  const sound = await context.startRendering();
  const body = new Blob([sound.getChannelData(0), sound.getChannelData(1)]);
  await fetch("/recording", { method: "POST", body });
})();
""".replace("RATE", str(RATE))

recordings = queue.Queue()


class Site(http.server.SimpleHTTPRequestHandler):
    def do_GET(self):
        if self.path == "/":
            page = pathlib.Path(self.directory, "index.html").read_text()
            self.reply("text/html", page.replace("</head>", '<script src="/recorder.js"></script></head>'))
        elif self.path == "/recorder.js":
            self.reply("text/javascript", RECORDER)
        else:
            super().do_GET()

    def do_POST(self):
        recordings.put(self.rfile.read(int(self.headers["Content-Length"])))
        self.reply("text/plain", "")

    def reply(self, content_type, text):
        self.send_response(200)
        self.send_header("Content-Type", f"{content_type}; charset=utf-8")
        self.end_headers()
        self.wfile.write(text.encode())

    def log_message(self, *_):
        pass


def record(chromium):
    """Returns the samples of the left ear and of the right."""
    handler = functools.partial(Site, directory=os.environ["SITE"])
    server = http.server.ThreadingHTTPServer(("127.0.0.1", 0), handler)
    threading.Thread(target=server.serve_forever, daemon=True).start()
    with tempfile.TemporaryDirectory(ignore_cleanup_errors=True) as profile:
        # Chromium's own sandbox doesn't start as root, and it only opens this project's page.
        browser = subprocess.Popen(
            [chromium, "--headless", "--no-sandbox", "--disable-background-networking",
             f"--user-data-dir={profile}", "--remote-debugging-port=0",
             f"http://127.0.0.1:{server.server_port}/"],
            stdout=subprocess.DEVNULL, stderr=subprocess.DEVNULL, start_new_session=True)
        try:
            samples = array.array("f", recordings.get(timeout=50))
        except queue.Empty:
            sys.exit("The page played nothing.")
        finally:
            os.killpg(browser.pid, signal.SIGKILL)
            browser.wait()

    return samples[:len(samples) // 2], samples[len(samples) // 2:]


def peaks(samples):
    """The loudest sample in each millisecond."""
    step = RATE // 1000
    return [max(map(abs, samples[at:at + step])) for at in range(0, len(samples), step)]


def find_beats(left, right):
    """Each millisecond at which it suddenly gets loud, and the ear in which that's louder."""
    either = list(map(max, left, right))
    beats = []
    for at in range(20, len(either)):
        is_sudden = either[at] > max(0.05, 2 * max(either[at - 20:at - 3]))
        if is_sudden and (not beats or at > beats[-1][0] + 30):
            balance = sum(left[at:at + 10]) / sum(right[at:at + 10])
            beats.append((at, "left" if balance > 2 else "right" if balance < 0.5 else "both"))

    return beats


def main():
    chromium = os.environ.get("CHROME_PATH") or shutil.which("chromium")
    if not chromium:
        pathlib.Path(os.environ["SKIP_FILE"]).write_text("Chromium isn't installed.")
        return

    left, right = map(peaks, record(chromium))
    beats = find_beats(left, right)
    print(f"heard {beats}\nexpected {EXPECTED}")
    assert len(beats) == len(EXPECTED), "a beat is missing or extra"
    for (heard_at, heard_ear), (at, ear) in zip(beats, EXPECTED):
        assert at <= heard_at <= at + MOST_LAG_MS, f"the beat at {at} ms is out of time"
        assert heard_ear == ear, f"the beat at {at} ms is in the wrong ear"

    assert max(left + right) < 1, "the sound clips"


main()
