#!/usr/bin/env python3
"""Plays the built page in Chromium, for the key presses that a page test can't make.

A page test has only an American keyboard, and draws a frame after each step.
"""
import functools
import http.server
import json
import os
import shutil
import signal
import subprocess
import sys
import tempfile
import threading

HELPERS = """
const texts = selector => [...document.querySelectorAll(selector)].map(it => it.textContent.trim())
const click = selector => document.querySelector(selector).click()
const sleep = ms => new Promise(done => setTimeout(done, ms))
const frame = () => new Promise(requestAnimationFrame)
const until = async holds => { while (!holds()) await frame() }
const send = (type, key) =>
  document.activeElement.dispatchEvent(new KeyboardEvent(type, { bubbles: true, ...key }))
const press = key => { send("keydown", key); send("keyup", key) }

await until(() => document.querySelector(".day"))
click("[aria-label='A quiet Tuesday']")
await until(() => document.querySelector(".step"))
"""

LET_GO_AS_IT_PAUSES = """
const one = { key: "1", code: "Digit1" }
press(one)
await until(() => texts(".step")[0] == "Sweeten")
press(one)
await sleep(500)
send("keydown", one)
await until(() => /thick foam|too high/.test(texts(".close-up")))
click("[aria-label='Pause and help']")
send("keyup", one)
await until(() => document.querySelector("dialog") && !document.querySelector(".close-up"))
return [texts(".condition")[0].slice(0, 9), ...texts(".tray b")]
"""

# What the first three digit keys type, and whether that's with Shift: American, French and Czech.
TOP_ROWS = [("123", False), ("!@#", True), ('&é"', False), ("123", True), ("+ěš", False)]


def brews(pot, **key):
    """The case that this key brews just that pot, or none of them."""
    steps = f"press({json.dumps(key)}); await frame(); return texts('.step')"
    return f"{key}", steps, ["Brewing…" if i == pot else "Brew first round" for i in range(3)]


# Each case is a title, what to do on a new Tuesday, and what that should return.
CASES = [
    (
        "a pour that's let go after a pause, before another frame, pours nothing",
        LET_GO_AS_IT_PAUSES,
        ["3 glasses", "Clean", "Clean", "Clean", "Clean"],
    ),
    brews(None, key="&", code="Digit7", shiftKey=True),
    brews(None, key="é", code="Digit0"),
    # These are the browser's own, and change tabs.
    brews(None, key="&", code="Digit1", ctrlKey=True),
    brews(None, key="&", code="Digit1", altKey=True),
    brews(None, key="&", code="Digit1", metaKey=True),
]
for pot in range(3):
    CASES.append(brews(pot, key=f"{pot + 1}", code=f"Numpad{pot + 1}"))
    for typed, has_shift in TOP_ROWS:
        CASES.append(brews(pot, key=typed[pot], code=f"Digit{pot + 1}", shiftKey=has_shift))


class QuietHandler(http.server.SimpleHTTPRequestHandler):
    def log_message(self, *_):
        pass


class Chromium:
    """Speaks the DevTools protocol, which Chromium reads from file 3 and writes to file 4."""

    def __init__(self, program, profile):
        flags = ["--headless", "--remote-debugging-pipe", f"--user-data-dir={profile}"]
        if os.geteuid() == 0:
            flags.append("--no-sandbox")  # Chromium won't start as root otherwise.
        self.process = subprocess.Popen(
            ["sh", "-c", 'exec "$@" 3<&0 4>&1 >/dev/null 2>&1', "sh", program, *flags],
            stdin=subprocess.PIPE,
            stdout=subprocess.PIPE,
        )

    def send(self, method, session=None, **params):
        message = {"id": 1, "method": method, "params": params}
        if session:
            message["sessionId"] = session
        self.process.stdin.write(json.dumps(message).encode() + b"\0")
        self.process.stdin.flush()

    def wait_for(self, is_wanted):
        while True:
            text = b""
            while (byte := self.process.stdout.read(1)) != b"\0":
                text += byte or sys.exit("Chromium has gone")
            if is_wanted(message := json.loads(text)):
                return message

    def call(self, method, session=None, **params):
        self.send(method, session, **params)
        reply = self.wait_for(lambda message: "id" in message)
        return reply["result"] if "result" in reply else sys.exit(f"{method}: {reply}")

    def play(self, url, steps):
        """Runs the steps in a tab with its own empty storage."""
        context = self.call("Target.createBrowserContext")
        tab = self.call("Target.createTarget", url="about:blank", **context)
        session = self.call("Target.attachToTarget", flatten=True, **tab)["sessionId"]
        self.call("Page.enable", session)
        self.send("Page.navigate", session, url=url)
        self.wait_for(lambda message: message.get("method") == "Page.loadEventFired")
        script = f"(async () => {{ {HELPERS} {steps} }})()"
        answer = self.call(
            "Runtime.evaluate", session, expression=script, awaitPromise=True, returnByValue=True
        )
        self.call("Target.disposeBrowserContext", **context)
        return answer["result"].get("value") or answer

    def close(self):
        self.send("Browser.close")
        self.process.wait()


def main():
    names = [os.environ.get("CHROME_PATH", "chromium"), "chromium-browser", "google-chrome"]
    program = next(filter(shutil.which, names), None) or sys.exit("This test needs Chromium.")
    signal.signal(signal.SIGALRM, lambda *_: sys.exit("The page never got there."))
    signal.alarm(120)
    files = functools.partial(QuietHandler, directory=os.environ["SITE"])
    server = http.server.ThreadingHTTPServer(("127.0.0.1", 0), files)
    threading.Thread(target=server.serve_forever, daemon=True).start()
    failures = []
    with tempfile.TemporaryDirectory(ignore_cleanup_errors=True) as profile:
        browser = Chromium(program, profile)
        try:
            for title, steps, expected in CASES:
                found = browser.play(f"http://127.0.0.1:{server.server_port}/", steps)
                if found != expected:
                    failures.append(f"{title}: expected {expected}, but found {found}")
        finally:
            browser.close()
    sys.exit("\n".join(failures) or None)


main()
