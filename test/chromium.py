"""Opens the built page in Chromium with a script added, for the scripts beside this one."""
import functools
import http.server
import os
import pathlib
import queue
import shutil
import signal
import subprocess
import sys
import tempfile
import threading

UNTIL = """
async function until(find) {
  while (!find()) await new Promise(done => setTimeout(done, 20));
  return find();
}
"""


def run(script):
    """Returns what the script posts to /result. Skips the test if there's no Chromium."""
    chromium = os.environ.get("CHROME_PATH") or shutil.which("chromium")
    if not chromium:
        pathlib.Path(os.environ["SKIP_FILE"]).write_text("Chromium isn't installed.")
        sys.exit()

    results = queue.Queue()

    class Site(http.server.SimpleHTTPRequestHandler):
        def do_GET(self):
            if self.path == "/":
                page = pathlib.Path(self.directory, "index.html").read_text()
                self.reply("text/html", page.replace("</head>", '<script src="/added.js"></script></head>'))
            elif self.path == "/added.js":
                self.reply("text/javascript", UNTIL + script)
            else:
                super().do_GET()

        def do_POST(self):
            results.put(self.rfile.read(int(self.headers["Content-Length"])))
            self.reply("text/plain", "")

        def reply(self, content_type, text):
            self.send_response(200)
            self.send_header("Content-Type", f"{content_type}; charset=utf-8")
            self.end_headers()
            self.wfile.write(text.encode())

        def log_message(self, *_):
            pass

    handler = functools.partial(Site, directory=os.environ["SITE"])
    server = http.server.ThreadingHTTPServer(("127.0.0.1", 0), handler)
    threading.Thread(target=server.serve_forever, daemon=True).start()
    with tempfile.TemporaryDirectory(ignore_cleanup_errors=True) as profile:
        # Chromium's own sandbox doesn't start as root, and it only opens this project's page.
        browser = subprocess.Popen(
            [chromium, "--headless", "--no-sandbox", "--disable-background-networking",
             f"--user-data-dir={profile}", "--remote-debugging-port=0",
             f"http://127.0.0.1:{server.server_port}/"],
            stdout=subprocess.DEVNULL, stderr=subprocess.DEVNULL, start_new_session=True)
        try:
            return results.get(timeout=50)
        except queue.Empty:
            sys.exit("The page sent nothing back.")
        finally:
            os.killpg(browser.pid, signal.SIGKILL)
            browser.wait()
