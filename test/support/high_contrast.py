"""Reads the pixels of the screens with forced colors, on white and on black.

Usage: high_contrast.py PROGRAM
"""
import datetime
import itertools
import json
import math
import os
import pathlib
import sys
import tempfile
import time

import chromium
from built_server import running
from chromium import Tab

TABLES = [
    ("Oak", 4, "Children"), ("Elm", 6, "Children"), ("Ash", 4, "Silent"), ("Yew", 2, "Silent"),
    ("Fir", 4, ""),
]
EMPTY, OUT = {}, {"is_out_of_use": True}
SERIES = ["empty", "twos", "threes", "fours"]
YESTERDAY = str(datetime.datetime.now(datetime.timezone.utc).date() - datetime.timedelta(1))


# Lists the texts on a screen, and the marks, which are drawn as a background and hold no words.
LIST_THINGS = """(() => {
  const all = [...document.querySelectorAll("main *")].filter(element => {
    const box = element.getBoundingClientRect()
    return box.width >= 2 && box.height >= 2 && !element.closest(":disabled, time")
      && document.elementFromPoint(box.x + box.width / 2, box.y + box.height / 2)
  })
  window.marks = all.filter(element => {
    const style = getComputedStyle(element)
    return (style.backgroundColor != "rgba(0, 0, 0, 0)" || style.backgroundImage != "none")
      && (!element.innerText || element.role == "img") && !element.matches("input")
  })
  window.texts = all.flatMap(element => [...element.childNodes])
    .filter(node => node.nodeType == Node.TEXT_NODE && /\\w/.test(node.data))
  return [marks.map(it => it.className || it.localName), texts.map(it => it.data)]
})()"""


def count(manager, round_id, tallies):
    for table, tally in zip(manager.call("tables/list"), tallies):
        asked = {"round_id": round_id, "table_id": table["id"], "seen": None}
        manager.call("counting/save_count", tally=tally, **asked)


def fill(manager):
    """Finishes three rounds yesterday, and returns the id of one that's being counted."""
    manager.call("time_zone/choose", change={"was": None, "now": "UTC"})
    for name, seats, area in TABLES:
        manager.call("tables/add", name=name, seats=seats, how_many=1, area=area)
    mixed = [{"people": 1, "belongings": 2}, {"belongings": 5}, OUT, {"people": 2}, EMPTY]
    for hour, tallies in [(9, [EMPTY] * 5), (10, [OUT, OUT, EMPTY, EMPTY, EMPTY]), (11, mixed)]:
        count(manager, manager.call("rounds/add_earlier", date=YESTERDAY, hour=hour), tallies)
    round_id = manager.call("rounds/start")
    count(manager, round_id, mixed[:3])
    return round_id


class Picture:
    """A tab as it looks now. Its window is tall enough for the whole screen."""

    def __init__(self, tab, width, scheme, forced="active"):
        self.tab = tab
        size = {"width": width, "height": 2600, "deviceScaleFactor": 1, "mobile": False}
        tab.send("Emulation.setDeviceMetricsOverride", **size)
        media = {"forced-colors": forced, "prefers-color-scheme": scheme}
        features = [{"name": name, "value": value} for name, value in media.items()]
        tab.send("Emulation.setEmulatedMedia", features=features)
        tab.evaluate("""(async () => {
          for (const _ of [1, 2]) await new Promise(requestAnimationFrame)
          document.getAnimations().forEach(animation => animation.finish())
        })()""")
        png = tab.send("Page.captureScreenshot")["data"]
        tab.evaluate(f"""(async () => {{
          const bytes = Uint8Array.from(atob("{png}"), it => it.charCodeAt(0))
          const image = await createImageBitmap(new Blob([bytes]))
          window.picture = new OffscreenCanvas(image.width, image.height).getContext("2d")
          picture.drawImage(image, 0, 0)
        }})()""")
        self.background = (255, 255, 255) if scheme == "light" else (0, 0, 0)

    def pixels(self, thing, inset=0):
        """The colors within an element or a range, which `thing` gives in JavaScript."""
        numbers = self.tab.evaluate(f"""(() => {{
          const box = {thing}.getBoundingClientRect()
          const [x, y] = [box.x, box.y].map(it => Math.round(it) + {inset})
          const [width, height] = [box.width, box.height].map(it => Math.round(it) - 2 * {inset})
          return [...picture.getImageData(x, y, width, height).data]
        }})()""")
        return [tuple(numbers[at:at + 3]) for at in range(0, len(numbers), 4)]

    def shows(self, thing):
        return any(contrast(it, self.background) >= 3 for it in set(self.pixels(thing)))

    def is_readable(self, node):
        text = f"(range => (range.selectNodeContents({node}), range))(new Range())"
        colors = sorted(set(self.pixels(text)), key=luminance)
        return contrast(colors[0], colors[-1]) >= 4.5

    def shade(self, thing):
        """The average color inside any outline, which is how it looks from a distance."""
        colors = self.pixels(thing, inset=2)
        return [sum(channel) / len(colors) for channel in zip(*colors)]


def luminance(color):
    parts = [it / 3294 if it <= 10 else ((it / 255 + 0.055) / 1.055) ** 2.4 for it in color]
    return 0.2126 * parts[0] + 0.7152 * parts[1] + 0.0722 * parts[2]


def contrast(one, other):
    darker, lighter = sorted([luminance(one), luminance(other)])
    return (lighter + 0.05) / (darker + 0.05)


def first(selector):
    return f"document.querySelector({json.dumps(selector)})"


def pictures(tab):
    """Gives each picture with forced colors, once it has found that nothing has vanished."""
    for width in [1200, 360]:
        Picture(tab, width, "light", forced="none")
        marks, texts = tab.evaluate(LIST_THINGS)
        for scheme in ["light", "dark"]:
            print(f"{tab.evaluate('location.pathname')} at {width} pixels, {scheme}", flush=True)
            picture = Picture(tab, width, scheme)
            gone = [it for at, it in enumerate(marks) if not picture.shows(f"marks[{at}]")]
            gone += [it for at, it in enumerate(texts) if not picture.is_readable(f"texts[{at}]")]
            assert texts and not gone, sorted(set(gone))
            yield picture


def are_apart(shades):
    return all(math.dist(one, other) >= 60 for one, other in itertools.combinations(shades, 2))


def check_chart(picture):
    """At 9 AM there are four bars, each of which looks most like its own entry in the key."""
    bars = [first(f".bar.series-{name}") for name in SERIES]
    swatches = [first(f".swatch.series-{name}") for name in SERIES]
    assert [picture.tab.evaluate(f"{bar}.innerText") for bar in bars] == ["20", "10", "5", "4"]
    for thing in bars + swatches:
        assert picture.shows(thing), f"{thing} doesn't show"
    shades, key = [picture.shade(it) for it in bars], [picture.shade(it) for it in swatches]
    assert are_apart(shades) and are_apart(key), (shades, key)
    assert [min(key, key=lambda it: math.dist(it, shade)) for shade in shades] == key, (shades, key)


def check_apart(picture, *selectors):
    shades = [picture.shade(first(it)) for it in selectors]
    assert are_apart(shades), (selectors, shades)


def check_seats(picture, within):
    kinds = [".holds-person", ".holds-belongings", ".holds-nothing"]
    check_apart(picture, *[f"{within} {kind}" for kind in kinds])
    check_apart(picture, *[f".key {kind}" for kind in kinds])
    check_apart(picture, f"{within} .out-of-use .top", f"{within} :not(.out-of-use) > .top")


def go_to(tab, address, text):
    """Follows a link, so that the screen is drawn just once, by the script."""
    tab.evaluate(f'{first(".brand")}.href = "{address}"')
    tab.click(".brand")
    tab.wait_for(text)


def check_screens(tab, round_id):
    tab.wait_for("An average day")
    while "Gained by clearing" not in tab.text():  # A click may be lost until the script has come.
        tab.click("[role=switch]")
        time.sleep(0.5)
    for picture in pictures(tab):
        check_chart(picture)

    tab.click("[role=switch]")
    go_to(tab, f"/?date={YESTERDAY}&hour=9", "The room at 9 AM")
    for picture in pictures(tab):
        check_chart(picture)
        assert picture.is_readable(first(".chosen button")), "the chosen hour can't be read"
        check_apart(picture, ".chart [aria-pressed=true]", ".chart [aria-pressed=false]")

    go_to(tab, f"/?date={YESTERDAY}&hour=11", "The room at 11 AM")
    for picture in pictures(tab):
        check_seats(picture, ".plan")

    go_to(tab, f"/rounds/{round_id}", "3 of 5 tables counted")
    for picture in pictures(tab):
        check_seats(picture, ".sheet")
        check_apart(picture, ".numbers [aria-pressed=true]", ".numbers [aria-pressed=false]")

    for address, text in [("/rounds", "On the charts"), ("/tables", "Oak"), ("/people", "@")]:
        go_to(tab, address, text)
        list(pictures(tab))


def main(program):
    if not chromium.PROGRAM:
        return pathlib.Path(os.environ["SKIP_FILE"]).write_text("It needs Chromium.")
    with tempfile.TemporaryDirectory() as folder, running(program, folder) as manager:
        round_id = fill(manager)
        with chromium.opened() as browser:
            check_screens(Tab(browser, manager, "/patterns"), round_id)


main(sys.argv[1])
