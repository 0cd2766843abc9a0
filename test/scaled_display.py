#!/usr/bin/env python3
"""Plays the built page on scaled displays, where its size needn't be a whole number of pixels.

A page test's window is always a whole number of them. So is a headless one's, unless its borders
happen to suit, and so the page goes in a frame, which can be given any size.
"""
import json
import sys

from chromium import open_site

# It's 16:40 on Tuesday, and the blue pot has just boiled.
BREW = {"move": {"chore": {"brew": 0}}}
DIARY = {"day": "tuesday", "seed": 0, "entries": [BREW] + ["minute"] * 10}

HELPERS = """
const page = () => frames[0].document
const find = selector => page().querySelector(selector)
const all = selector => [...page().querySelectorAll(selector)]
const settle = async () => { for (let i = 0; i < 4; i++) await frame() }
const resize = async (width, height) => {
  Object.assign(frames[0].frameElement.style, { width: `${width}px`, height: `${height}px` })
  await settle()
}
"""

# The hand rises by the frames' times. They're set here, so that a slow machine pours the same.
OPEN_THE_PAGE = f"""
localStorage.settings = '{{"has_sound":false}}'
localStorage.afternoon = '{json.dumps(DIARY)}'
document.body.innerHTML = '<iframe src="/" style="position: fixed; inset: 0; border: 0"></iframe>'
await until(() => find("dialog .primary"))
window.frameTime = 0
frames[0].requestAnimationFrame = draw => requestAnimationFrame(() => draw(frameTime))
"""

SWEETEN = """
find("dialog .primary").click()
await until(() => !find("dialog"))
find(".step").click()
await sleep(400)
"""

# Where the pots' buttons are, and whatever is off the screen that a pour needs.
LOOK = """
await settle()
const screen = frames[0].frameElement.getBoundingClientRect()
const isOff = it => it.x < 0 || it.y < 0 || it.right > screen.right || it.bottom > screen.bottom
return [
  all(".step").map(it => it.getBoundingClientRect().toJSON()),
  all(".close-up, .close-up > svg, .glass, .pot button")
    .filter(it => isOff(it.getBoundingClientRect()))
    .map(it => it.classList[0]),
]
"""

# Tries every size that's within a pixel of a length in any of the page's media queries. An empty
# page answers the queries, since the game would be slow to lay out so often.
SIZES_WITH_A_LAYOUT_OF_THEIR_OWN = """
const queriesIn = it => [it.media?.mediaText || [], [...(it.cssRules ?? [])].map(queriesIn)]
const queries = [...new Set([...page().styleSheets].map(queriesIn).flat(Infinity))]
const edges = [...queries.join().matchAll(/([\\d.]+)(px|r?em)/g)]
  .map(([, number, unit]) => Math.round(unit == "px" ? number : 16 * number))
if (edges.length == 0) throw "no media queries were found"
const thirds = [-2, -1, 1, 2]
const lengths = new Set([1280, ...edges.flatMap(edge => thirds.map(it => (3 * edge + it) / 3))])

const empty = document.body.appendChild(document.createElement("iframe"))
const answers = queries.map(query => empty.contentWindow.matchMedia(query))
const layout = (width, height) => {
  empty.style = `position: fixed; border: 0; width: ${width}px; height: ${height}px`
  empty.getBoundingClientRect()
  return answers.map(answer => answer.matches).join()
}
const around = length => [Math.floor(length), Math.ceil(length)]
return [...lengths].flatMap(width => [...lengths].map(height => [width, height])).filter(
  ([width, height]) => !around(width)
    .flatMap(wholeWidth => around(height).map(wholeHeight => layout(wholeWidth, wholeHeight)))
    .includes(layout(width, height))
)
"""

TOPS_OF_THE_HELP = """
const tops = []
for (const chapter of all("[role=tab]")) {
  chapter.click()
  await settle()
  tops.push(find("dialog").offsetTop)
}
return tops
"""


def run(tab, steps):
    return tab.run(HELPERS + steps)


def click(tab, box):
    x, y = box["x"] + box["width"] / 2, box["y"] + box["height"] / 2
    for kind in ["mousePressed", "mouseReleased"]:
        tab.call("Input.dispatchMouseEvent", type=kind, x=x, y=y, button="left", clickCount=1)


def faults_in_a_pour(tab, width, height):
    """Clicks "Hold to pour", and the same spot 1.1 seconds later."""
    run(tab, f"await resize({width}, {height}); {SWEETEN}")
    before = run(tab, LOOK)
    click(tab, before[0][0])
    run(tab, 'await until(() => find(".close-up")); await settle(); await sleep(400)')
    run(tab, "frameTime += 1100")
    during = run(tab, LOOK)
    click(tab, before[0][0])
    after = run(tab, LOOK)
    if not before[0] == during[0] == after[0]:
        yield f"the button moved from {before[0][0]['y']} to {during[0][0]['y']}"
    if off_the_screen := before[1] + during[1] + after[1]:
        yield f"these were off the screen: {sorted(set(off_the_screen))}"
    caption = run(tab, 'return find("#glass-0").textContent')
    if not caption.startswith("First round thick foam"):
        yield f"glass 1 says {caption}"


def faults_between_layouts(tab):
    """Every size has the same styles as one of the whole sizes around it."""
    if sizes := run(tab, SIZES_WITH_A_LAYOUT_OF_THEIR_OWN):
        width, height = sizes[0]
        yield f"{len(sizes)} sizes have a layout of their own, such as {width:.1f} by {height:.1f}"


def faults_in_the_help(tab, width, height):
    """The page's code chooses whether the help has tabs, and its styles have to agree."""
    tops = run(tab, f"await resize({width}, {height}); {TOPS_OF_THE_HELP}")
    if len(set(tops)) > 1:
        yield f"its tabs moved with the chapter: {tops}"


# The cases for each scale of display. At 300%, a page can be any whole size, or any third between.
CASES = {
    1.5: [
        *[(faults_in_a_pour, 1280, real_height / 1.5) for real_height in [821, 824, 827]],
        (faults_in_a_pour, 1171 / 1.5, 600),
        (faults_in_the_help, 900, 824 / 1.5),
        (faults_in_the_help, 1171 / 1.5, 600),
    ],
    3: [(faults_between_layouts,)],
}


def main():
    failures = []
    for scale, cases in CASES.items():
        flags = [f"--force-device-scale-factor={scale}", "--window-size=1300,800"]
        with open_site(*flags) as (browser, url):
            for find_faults, *size in cases:
                # The server's page for a missing file serves to hold the frame.
                with browser.open_tab(f"{url}missing") as tab:
                    run(tab, OPEN_THE_PAGE)
                    title = f"{find_faults.__name__} {[round(length, 1) for length in size]}"
                    failures += [f"{title}: {fault}" for fault in find_faults(tab, *size)]
    sys.exit("\n".join(failures) or None)


main()
