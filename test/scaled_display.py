#!/usr/bin/env python3
"""Plays the built page on a display that's scaled to 150%, where its size needn't be whole pixels.

A page test's window is always a whole number of them. So is a headless one's, unless its borders
happen to suit, and so the page goes in a frame, which can be given any size.
"""
import json
import sys

from chromium import open_site

SCALE = 1.5

# It's 16:40 on Tuesday, and the blue pot has just boiled.
BREW = {"move": {"chore": {"brew": 0}}}
DIARY = {"day": "tuesday", "seed": 0, "entries": [BREW] + ["minute"] * 10}

HELPERS = """
const page = () => frames[0].document
const find = selector => page().querySelector(selector)
const all = selector => [...page().querySelectorAll(selector)]
const frame = () => new Promise(requestAnimationFrame)
const until = async holds => { while (!holds()) await frame() }
const sleep = ms => new Promise(done => setTimeout(done, ms))
const settle = async () => { for (let i = 0; i < 4; i++) await frame() }
const resize = async (width, height) => {
  Object.assign(frames[0].frameElement.style, { width: `${width}px`, height: `${height}px` })
  await settle()
}
"""

# The hand rises by the frames' times. They're set here, so that a slow machine pours the same.
OPEN_THE_PAGE = f"""
localStorage.settings = '{{"has_sound":false}}'
localStorage.afternoon = '{json.dumps(DIARY)}'
document.body.innerHTML = '<iframe src="/" style="position: fixed; inset: 0; border: 0"></iframe>'
await until(() => find("dialog .primary"))
window.frameTime = 0
frames[0].requestAnimationFrame = draw => requestAnimationFrame(() => draw(frameTime))
"""

SWEETEN = """
find("dialog .primary").click()
await until(() => !find("dialog"))
find(".step").click()
await sleep(400)
"""

# Where the pots' buttons are, and whatever is off the screen that a pour needs.
LOOK = """
await settle()
const screen = frames[0].frameElement.getBoundingClientRect()
const isOff = it => it.x < 0 || it.y < 0 || it.right > screen.right || it.bottom > screen.bottom
return [
  all(".step").map(it => it.getBoundingClientRect().toJSON()),
  all(".close-up, .close-up > svg, .glass, .pot button")
    .filter(it => isOff(it.getBoundingClientRect()))
    .map(it => it.classList[0]),
]
"""


def run(tab, steps):
    return tab.run(HELPERS + steps)


def click(tab, box):
    x, y = box["x"] + box["width"] / 2, box["y"] + box["height"] / 2
    for kind in ["mousePressed", "mouseReleased"]:
        tab.call("Input.dispatchMouseEvent", type=kind, x=x, y=y, button="left", clickCount=1)


def faults_in_a_pour(tab, real_width, real_height):
    """Clicks "Hold to pour", and the same spot 1.1 seconds later."""
    run(tab, f"await resize({real_width / SCALE}, {real_height / SCALE}); {SWEETEN}")
    before = run(tab, LOOK)
    click(tab, before[0][0])
    run(tab, 'await until(() => find(".close-up")); await settle(); await sleep(400)')
    run(tab, "frameTime += 1100")
    during = run(tab, LOOK)
    click(tab, before[0][0])
    after = run(tab, LOOK)
    if not before[0] == during[0] == after[0]:
        yield f"the button moved from {before[0][0]['y']} to {during[0][0]['y']}"
    if off_the_screen := before[1] + during[1] + after[1]:
        yield f"these were off the screen: {sorted(set(off_the_screen))}"
    caption = run(tab, 'return find("#glass-0").textContent')
    if not caption.startswith("First round thick foam"):
        yield f"glass 1 says {caption}"


CASES = [(faults_in_a_pour, 1920, real_height) for real_height in [821, 824, 827]]


def main():
    failures = []
    flags = [f"--force-device-scale-factor={SCALE}", "--window-size=1400,1100"]
    with open_site(*flags) as (browser, url):
        for find_faults, *size in CASES:
            # The server's page for a missing file serves to hold the frame.
            with browser.open_tab(f"{url}missing") as tab:
                run(tab, OPEN_THE_PAGE)
                failures += [f"{find_faults.__name__}{size}: {it}" for it in find_faults(tab, *size)]
    sys.exit("\n".join(failures) or None)


main()
