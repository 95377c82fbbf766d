#!/usr/bin/env python3
"""Reads the colors that the built page gives its figures, which a page test can't see."""
import functools
import http.server
import json
import os
import shutil
import subprocess
import sys
import tempfile
import threading
import time


class QuietHandler(http.server.SimpleHTTPRequestHandler):
    def log_message(self, *_):
        pass


class Tab:
    """A tab in headless Chromium, driven over its debugging pipe."""

    def __init__(self, chromium, profile, url):
        self.url, self.session, self.last_id = url, {}, 0
        flags = ["--headless", "--no-sandbox", "--window-size=1280,900", "--remote-debugging-pipe"]
        self.process = subprocess.Popen(
            ["sh", "-c", 'exec "$@" 3<&0 4>&1 >/dev/null 2>&1', "sh", chromium, *flags,
             f"--user-data-dir={profile}"],
            stdin=subprocess.PIPE, stdout=subprocess.PIPE,
        )
        target = self.call("Target.createTarget", url=url)
        self.session = self.call("Target.attachToTarget", **target, flatten=True)
        self.wait_for("document.querySelector('#market')")

    def call(self, method, **params):
        self.last_id += 1
        request = {"id": self.last_id, "method": method, "params": params, **self.session}
        self.process.stdin.write(json.dumps(request).encode() + b"\0")
        self.process.stdin.flush()
        while True:
            message = bytearray()
            while (byte := self.process.stdout.read(1)) != b"\0":
                assert byte, "Chromium has stopped"
                message += byte
            reply = json.loads(message)
            if reply.get("id") == self.last_id:
                return reply.get("result", {})

    def value_of(self, script):
        reply = self.call("Runtime.evaluate", expression=script, returnByValue=True)
        return reply.get("result", {}).get("value")

    def wait_for(self, condition):
        deadline = time.monotonic() + 30
        while not self.value_of(f"Boolean({condition})"):
            assert time.monotonic() < deadline, f"never true: {condition}"
            time.sleep(0.05)

    def resume(self, actions):
        week = json.dumps({"number": 1, "moves": actions})
        self.value_of(f"localStorage.week = {json.dumps(week)}; window.is_old = true")
        self.call("Page.navigate", url=self.url)
        self.wait_for("!window.is_old && document.querySelector('#market')")

    def press(self, keys):
        for key in keys.split():
            for kind in ["keyDown", "keyUp"]:
                self.call("Input.dispatchKeyEvent", type=kind, key=key)

    def close(self):
        self.process.stdin.close()
        self.process.wait(timeout=30)


def hue_of(color):
    red, green, blue = color
    if red > max(green, blue) + 60:
        return "red"
    return "green" if green > max(red, blue) + 40 else f"rgb{tuple(color)}"


def new_figures_in(tab, odds):
    tab.wait_for(f"document.querySelector('#odds').textContent == {json.dumps(odds)}")
    return tab.value_of("""[...document.querySelectorAll('#odds .figure b')]
      .map(it => getComputedStyle(it).color.match(/[\\d.]+/g).map(Number))""")


G3 = {"column": 6, "row": 2}
MONDAY_EVENING = ["open_market"]
TUESDAY_EVENING = [{"shift": [G3, G3, "west"]}, "open_market", "let_him_try", "open_market"]

# The first arrow key aims at the gate.
LIFT_THE_MANGO_STALL = "ArrowUp " * 5 + "ArrowRight ArrowRight Enter"


def check_the_slate(tab):
    for actions, turns, odds, hue in [
        (TUESDAY_EVENING, "r r r", "Seen by 2 → 1, so he'd steal 5 → 10", "red"),
        (MONDAY_EVENING, "r", "Seen by 1 → 2, so he'd steal 5 → 0", "green"),
    ]:
        tab.resume(actions)
        tab.press(f"{LIFT_THE_MANGO_STALL} {turns}")
        hues = [hue_of(color) for color in new_figures_in(tab, odds)]
        assert hues == [hue, hue], f'in "{odds}", the new figures are {hues}, and should be {hue}'


def contrast(one, other):
    def light(color):
        linear = [c / 3294.6 if c <= 10 else ((c / 255 + 0.055) / 1.055) ** 2.4 for c in color]
        return 0.2126 * linear[0] + 0.7152 * linear[1] + 0.0722 * linear[2] + 0.05

    return max(light(one), light(other)) / min(light(one), light(other))


CHANGING_FIGURES = """[...document.querySelectorAll('.figure b')].map(it => {
  const channels = color => color.match(/[\\d.]+/g).map(Number)
  const panel = it.closest('.panel')
  return {
    panel: panel.querySelector('h2').firstChild.textContent,
    is_theft: /steal $/.test(it.parentNode.previousSibling?.textContent),
    change: it.parentNode.textContent.split(' → ').map(Number),
    color: channels(getComputedStyle(it).color),
    ground: channels(getComputedStyle(panel).backgroundColor),
  }
})"""

TO_THE_CORNER = ["ArrowUp"] * 6 + ["ArrowLeft"] * 8
OVER_EVERY_SQUARE = [
    key for way in (["ArrowRight", "ArrowLeft"] * 4)[:7] for key in [way] * 8 + ["ArrowDown"]
]


def check_every_figure(tab):
    """Wherever a figure changes, a gain is green and a loss red, and either is easy to read."""
    kinds_seen = set()
    for actions, pick_up in [
        (TUESDAY_EVENING, LIFT_THE_MANGO_STALL),
        (MONDAY_EVENING, "1"),
        (MONDAY_EVENING, "ArrowUp ArrowUp ArrowUp Enter"),
    ]:
        tab.resume(actions)
        tab.press(" ".join([pick_up, *TO_THE_CORNER]))
        for key in OVER_EVERY_SQUARE:
            tab.press(key)
            for figure in tab.value_of(CHANGING_FIGURES):
                now, then = figure["change"]
                is_gain = then < now if figure["is_theft"] else then > now
                assert hue_of(figure["color"]) == ("green" if is_gain else "red"), figure
                assert contrast(figure["color"], figure["ground"]) >= 4.5, figure
                kinds_seen.add((figure["panel"], figure["is_theft"], is_gain))

    # Customers, witnesses and the theft have each gone both ways.
    assert len(kinds_seen) == 6, kinds_seen


def main():
    names = [os.environ.get("CHROME"), os.environ.get("CHROME_PATH"), "chromium", "google-chrome"]
    chromium = next(filter(None, (shutil.which(name) for name in names if name)), None)
    if not chromium:
        sys.exit("This needs Chromium, on PATH or named by CHROME_PATH.")

    handler = functools.partial(QuietHandler, directory=os.environ["SITE"])
    server = http.server.ThreadingHTTPServer(("127.0.0.1", 0), handler)
    threading.Thread(target=server.serve_forever, daemon=True).start()
    with tempfile.TemporaryDirectory(ignore_cleanup_errors=True) as profile:
        tab = Tab(chromium, profile, f"http://127.0.0.1:{server.server_port}/")
        try:
            check_every_figure(tab)
            check_the_slate(tab)
        finally:
            tab.close()


if __name__ == "__main__":
    main()
