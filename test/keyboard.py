#!/usr/bin/env python3
"""Plays the built page in Chromium, for the key presses that a page test can't make.

A page test has only an American keyboard, and draws a frame after each step.
"""
import json
import sys

from chromium import open_site

HELPERS = """
const texts = selector => [...document.querySelectorAll(selector)].map(it => it.textContent.trim())
const click = selector => document.querySelector(selector).click()
const send = (type, key) =>
  document.activeElement.dispatchEvent(new KeyboardEvent(type, { bubbles: true, ...key }))
const press = key => { send("keydown", key); send("keyup", key) }

await until(() => document.querySelector(".day"))
click("[aria-label='A quiet Tuesday']")
await until(() => document.querySelector(".step"))
"""

LET_GO_AS_IT_PAUSES = """
const one = { key: "1", code: "Digit1" }
press(one)
await until(() => texts(".step")[0] == "Sweeten")
press(one)
await sleep(500)
send("keydown", one)
await until(() => /thick foam|too high/.test(texts(".close-up")))
click("[aria-label='Pause and help']")
send("keyup", one)
await until(() => document.querySelector("dialog") && !document.querySelector(".close-up"))
return [texts(".condition")[0].slice(0, 9), ...texts(".tray b")]
"""

# What the first three digit keys type, and whether that's with Shift: American, French and Czech.
TOP_ROWS = [("123", False), ("!@#", True), ('&é"', False), ("123", True), ("+ěš", False)]


def brews(pot, **key):
    """The case that this key brews just that pot, or none of them."""
    steps = f"press({json.dumps(key)}); await frame(); return texts('.step')"
    return f"{key}", steps, ["Brewing…" if i == pot else "Brew first round" for i in range(3)]


# Each case is a title, what to do on a new Tuesday, and what that should return.
CASES = [
    (
        "a pour that's let go after a pause, before another frame, pours nothing",
        LET_GO_AS_IT_PAUSES,
        ["3 glasses", "Clean", "Clean", "Clean", "Clean"],
    ),
    brews(None, key="&", code="Digit7", shiftKey=True),
    brews(None, key="é", code="Digit0"),
    # These are the browser's own, and change tabs.
    brews(None, key="&", code="Digit1", ctrlKey=True),
    brews(None, key="&", code="Digit1", altKey=True),
    brews(None, key="&", code="Digit1", metaKey=True),
]
for pot in range(3):
    CASES.append(brews(pot, key=f"{pot + 1}", code=f"Numpad{pot + 1}"))
    for typed, has_shift in TOP_ROWS:
        CASES.append(brews(pot, key=typed[pot], code=f"Digit{pot + 1}", shiftKey=has_shift))


def main():
    failures = []
    with open_site() as (browser, url):
        for title, steps, expected in CASES:
            with browser.open_tab(url) as tab:
                found = tab.run(HELPERS + steps)
            if found != expected:
                failures.append(f"{title}: expected {expected}, but found {found}")
    sys.exit("\n".join(failures) or None)


main()
