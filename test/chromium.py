"""Serves the built page and drives Chromium, for the scripts beside this."""
import contextlib
import functools
import http.server
import json
import os
import shutil
import signal
import subprocess
import sys
import tempfile
import threading

# Any steps that are run in a tab can use these.
WAITS = """
const sleep = ms => new Promise(done => setTimeout(done, ms))
const frame = () => new Promise(requestAnimationFrame)
const until = async holds => { while (!holds()) await frame() }
"""


class QuietHandler(http.server.SimpleHTTPRequestHandler):
    def log_message(self, *_):
        pass


class Chromium:
    """Speaks the DevTools protocol, which Chromium reads from file 3 and writes to file 4."""

    def __init__(self, program, profile, more_flags):
        flags = ["--headless", "--remote-debugging-pipe", f"--user-data-dir={profile}", *more_flags]
        if os.geteuid() == 0:
            flags.append("--no-sandbox")  # Chromium won't start as root otherwise.
        self.process = subprocess.Popen(
            ["sh", "-c", 'exec "$@" 3<&0 4>&1 >/dev/null 2>&1', "sh", program, *flags],
            stdin=subprocess.PIPE,
            stdout=subprocess.PIPE,
        )

    def send(self, method, session=None, **params):
        message = {"id": 1, "method": method, "params": params}
        if session:
            message["sessionId"] = session
        self.process.stdin.write(json.dumps(message).encode() + b"\0")
        self.process.stdin.flush()

    def wait_for(self, is_wanted):
        while True:
            text = b""
            while (byte := self.process.stdout.read(1)) != b"\0":
                text += byte or sys.exit("Chromium has gone")
            if is_wanted(message := json.loads(text)):
                return message

    def call(self, method, session=None, **params):
        self.send(method, session, **params)
        reply = self.wait_for(lambda message: "id" in message)
        return reply["result"] if "result" in reply else sys.exit(f"{method}: {reply}")

    @contextlib.contextmanager
    def open_tab(self, url):
        """A tab with its own empty storage."""
        context = self.call("Target.createBrowserContext")
        tab = self.call("Target.createTarget", url="about:blank", **context)
        session = self.call("Target.attachToTarget", flatten=True, **tab)["sessionId"]
        self.call("Page.enable", session)
        self.send("Page.navigate", session, url=url)
        self.wait_for(lambda message: message.get("method") == "Page.loadEventFired")
        yield Tab(self, session)
        self.call("Target.disposeBrowserContext", **context)

    def close(self):
        self.send("Browser.close")
        self.process.wait()


class Tab:
    def __init__(self, browser, session):
        self.call = lambda method, **params: browser.call(method, session, **params)

    def run(self, steps):
        """Runs the body of an async function, and gives what it returns."""
        script = f"(async () => {{ {WAITS} {steps} }})()"
        answer = self.call(
            "Runtime.evaluate", expression=script, awaitPromise=True, returnByValue=True
        )
        if "exceptionDetails" in answer:
            sys.exit(f"The steps failed: {answer}")
        return answer["result"].get("value")


@contextlib.contextmanager
def open_site(*flags):
    """Gives a Chromium that was started with these flags, and the site's address."""
    names = [os.environ.get("CHROME_PATH", "chromium"), "chromium-browser", "google-chrome"]
    program = next(filter(shutil.which, names), None) or sys.exit("This test needs Chromium.")
    signal.signal(signal.SIGALRM, lambda *_: sys.exit("The page never got there."))
    signal.alarm(120)
    files = functools.partial(QuietHandler, directory=os.environ["SITE"])
    server = http.server.ThreadingHTTPServer(("127.0.0.1", 0), files)
    threading.Thread(target=server.serve_forever, daemon=True).start()
    with tempfile.TemporaryDirectory(ignore_cleanup_errors=True) as profile:
        browser = Chromium(program, profile, flags)
        try:
            yield browser, f"http://127.0.0.1:{server.server_port}/"
        finally:
            browser.close()
