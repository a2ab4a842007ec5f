"""Opens the built page in Chromium, for the scripts beside this one."""
import contextlib
import fcntl
import functools
import http.server
import json
import os
import pathlib
import select
import shutil
import signal
import subprocess
import sys
import tempfile
import threading

# These are in every page that `open_tab` gives, for `Tab.ask` and for a script's own additions.
PLAYER = """
const all = selector => [...document.querySelectorAll(selector)];
const texts = selector => all(selector).map(it => it.innerText.trim());
const frame = () => new Promise(done => requestAnimationFrame(() => setTimeout(done)));
const button = label => all("button").find(it => (it.ariaLabel ?? it.innerText.split("\\n")[0].trim()) == label);

// Waits until the page has been drawn again, as a player would, unless it's given another wait.
async function click(target, wait = frame) {
  target.click();
  await wait();
}

async function press(...labels) {
  for (const label of labels) await click(button(label));
}

const draw = pairs => press(...[...pairs.replaceAll(" ", "")].map(name => `Thread ${name}`));

async function type(selector, value) {
  const field = document.querySelector(selector);
  field.value = value;
  field.dispatchEvent(new Event("input", { bubbles: true }));
  await frame();
}
"""


@contextlib.contextmanager
def serve(script):
    """Gives the address of the page, with a script added."""

    class Site(http.server.SimpleHTTPRequestHandler):
        def do_GET(self):
            if self.path == "/":
                page = pathlib.Path(self.directory, "index.html").read_text()
                self.reply("text/html", page.replace("</head>", '<script src="/added.js"></script></head>'))
            elif self.path == "/added.js":
                self.reply("text/javascript", script)
            else:
                super().do_GET()

        def reply(self, content_type, text):
            self.send_response(200)
            self.send_header("Content-Type", f"{content_type}; charset=utf-8")
            self.end_headers()
            self.wfile.write(text.encode())

        def log_message(self, *_):
            pass

    handler = functools.partial(Site, directory=os.environ["SITE"])
    server = http.server.ThreadingHTTPServer(("127.0.0.1", 0), handler)
    threading.Thread(target=server.serve_forever, daemon=True).start()
    yield f"http://127.0.0.1:{server.server_port}/"
    server.shutdown()


@contextlib.contextmanager
def launch(*arguments, is_timed=False, **options):
    """Skips the test if there's no Chromium."""
    chromium = os.environ.get("CHROME_PATH") or shutil.which("chromium")
    if not chromium:
        pathlib.Path(os.environ["SKIP_FILE"]).write_text("Chromium isn't installed.")
        sys.exit()

    with open(__file__) as lock, tempfile.TemporaryDirectory(ignore_cleanup_errors=True) as profile:
        # Scripts run side by side, so one that times the page waits until it has the only browser.
        fcntl.flock(lock, fcntl.LOCK_EX if is_timed else fcntl.LOCK_SH)

        # Chromium's own sandbox doesn't start as root, and it only opens this project's page.
        browser = subprocess.Popen(
            [chromium, "--headless", "--no-sandbox", "--disable-background-networking",
             f"--user-data-dir={profile}", *arguments],
            stdout=subprocess.DEVNULL, stderr=subprocess.DEVNULL, start_new_session=True, **options)
        try:
            yield
        finally:
            os.killpg(browser.pid, signal.SIGKILL)
            browser.wait()


@contextlib.contextmanager
def open_tab(script="", is_timed=False):
    """Gives a Tab with the page open. `script` runs before the page does, each time that it loads."""
    (their_input, commands), (replies, their_output) = os.pipe(), os.pipe()

    # Chromium reads commands from descriptor 3, and answers on 4.
    def hand_over():
        moved = [fcntl.fcntl(end, fcntl.F_DUPFD_CLOEXEC, 10) for end in (their_input, their_output)]
        os.dup2(moved[0], 3)
        os.dup2(moved[1], 4)

    with launch("--remote-debugging-pipe", is_timed=is_timed, preexec_fn=hand_over, close_fds=False):
        with serve(PLAYER + script) as address:
            yield Tab(commands, replies, address)


class Tab:
    """Drives the page by the DevTools protocol."""

    def __init__(self, commands, replies, address):
        self.commands, self.replies, self.address = commands, replies, address
        self.unread, self.sent, self.session = b"", 0, {}
        target = self.send("Target.createTarget", url="about:blank")
        self.session = self.send("Target.attachToTarget", flatten=True, **target)
        self.reload()

    def send(self, method, **params):
        self.sent += 1
        with open(self.commands, "wb", closefd=False) as pipe:
            pipe.write(json.dumps({"id": self.sent, "method": method, "params": params, **self.session}).encode() + b"\0")
        while True:
            while b"\0" not in self.unread:
                assert select.select([self.replies], [], [], 50)[0], f"Chromium didn't answer {method}."
                self.unread += os.read(self.replies, 1 << 20)
            message, self.unread = self.unread.split(b"\0", 1)
            reply = json.loads(message)
            if reply.get("id") == self.sent:
                assert "error" not in reply, reply
                return reply["result"]

    def ask(self, expression):
        """Runs JavaScript in the page, and waits up to 50 s for its value."""
        reply = self.send("Runtime.evaluate", expression=expression, replMode=True, awaitPromise=True, returnByValue=True)
        assert "exceptionDetails" not in reply, (expression, reply["exceptionDetails"])
        return reply["result"].get("value")

    def reload(self):
        self.send("Page.navigate", url=self.address)
        self.ask("""
            while (!document.querySelector(".score")) await new Promise(done => setTimeout(done, 10));
            await frame()""")

    def start_afresh(self):
        self.ask("localStorage.clear()")
        self.reload()
