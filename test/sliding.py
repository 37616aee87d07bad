#!/usr/bin/env python3
"""Uses the mouse on the built page in Chromium, in real time, while the score is sliding.

A page test can't, since it lets every slide finish before its next step.
"""
import functools
import http.server
import json
import os
import random
import subprocess
import tempfile
import threading
import time
import unittest

from chromium import chromium_command

LAGOON = "13565030135686501356503235321050"

# Notes what was under the mouse as its button went down, and how far the score had scrolled.
WITNESS = """
  addEventListener("pointerdown", event => {
    const under = document.elementFromPoint(event.clientX, event.clientY)
    window.pressed = { id: under.closest("button").id, left: score.scrollLeft }
  }, true)
"""


class Site(http.server.SimpleHTTPRequestHandler):
    def log_message(self, *_):
        pass


class Tab:
    """A tab that's driven by the DevTools protocol, which Chromium speaks on files 3 and 4."""

    def __init__(self, browser, origin):
        self.browser, self.origin = browser, origin
        self.unread, self.calls, self.session = b"", 0, {}
        target = self.call("Target.createTarget", url="about:blank")
        self.session = self.call("Target.attachToTarget", flatten=True, **target)

    def call(self, method, **params):
        self.calls += 1
        request = {"id": self.calls, "method": method, "params": params, **self.session}
        self.browser.stdin.write(json.dumps(request).encode() + b"\0")
        while True:
            while b"\0" not in self.unread:
                more = self.browser.stdout.read(65536)
                assert more, "Chromium has gone."
                self.unread += more
            message, self.unread = self.unread.split(b"\0", 1)
            reply = json.loads(message)
            if reply.get("id") == self.calls:
                assert "error" not in reply, reply
                return reply["result"]

    def run(self, script):
        reply = self.call("Runtime.evaluate", expression=script, returnByValue=True)
        assert "exceptionDetails" not in reply, reply
        return reply["result"].get("value")

    def wait_until(self, condition):
        deadline = time.monotonic() + 60
        while not self.run(f"Boolean({condition})"):
            assert time.monotonic() < deadline, f"It never happened that {condition}"
            time.sleep(0.005)

    def visit(self, width):
        """Makes a first visit."""
        self.call("Page.navigate", url="about:blank")
        self.call("Storage.clearDataForOrigin", origin=self.origin, storageTypes="local_storage")
        self.call("Emulation.setDeviceMetricsOverride", width=width, height=800, deviceScaleFactor=1, mobile=False)
        self.call("Page.navigate", url=self.origin)
        self.wait_until("document.querySelector('.water')")
        self.run(WITNESS)

    def press(self, selector):
        self.run(f"document.querySelector('{selector}').click()")

    def middle(self, id):
        box = self.run(f"document.getElementById('{id}').getBoundingClientRect().toJSON()")
        return box["x"] + box["width"] / 2, box["y"] + box["height"] / 2

    def mouse(self, kind, x, y, is_down):
        button = "left" if is_down or kind == "Released" else "none"
        self.call("Input.dispatchMouseEvent", type=f"mouse{kind}", x=x, y=y, button=button, clickCount=1)

    def wait_for_beat(self, step):
        self.wait_until(f"document.querySelector('#moment-{step}.lit')")

    def wait_for_slide(self, start, pixels):
        self.wait_until(f"Math.abs(score.scrollLeft - {start}) >= {pixels}")

    def fish(self):
        """The fish of the loop's code."""
        spots = self.run("[...document.querySelectorAll('.spot[aria-pressed=true]')].map(spot => spot.id)")
        rows = dict(map(place, spots))
        return "".join(str(rows.get(step, -1) + 1) for step in range(32))


def place(spot):
    return tuple(map(int, spot.split("-")[1:]))


def with_fish(steps, degree):
    return "".join(str(degree + 1) if step in steps else fish for step, fish in enumerate(LAGOON))


class Sliding(unittest.TestCase):
    @classmethod
    def setUpClass(cls):
        site = functools.partial(Site, directory=os.environ["SITE"])
        server = http.server.ThreadingHTTPServer(("127.0.0.1", 0), site)
        threading.Thread(target=server.serve_forever, daemon=True).start()
        cls.addClassCleanup(server.server_close)
        cls.addClassCleanup(server.shutdown)

        profile = cls.enterClassContext(tempfile.TemporaryDirectory(ignore_cleanup_errors=True))
        command = chromium_command(profile, "--remote-debugging-pipe", "--mute-audio")
        on_files_3_and_4 = ["sh", "-c", 'exec "$@" 3<&0 4>&1 </dev/null >/dev/null 2>&1', "sh"]
        browser = subprocess.Popen(on_files_3_and_4 + command, stdin=subprocess.PIPE, stdout=subprocess.PIPE, bufsize=0)
        cls.enterClassContext(browser)
        cls.addClassCleanup(browser.terminate)
        cls.tab = Tab(browser, f"http://127.0.0.1:{server.server_port}")

    def expect_one_step(self, fish):
        self.assertEqual(self.tab.fish(), fish)
        self.tab.press('[aria-label="Undo"]')
        self.assertEqual(self.tab.fish(), LAGOON)

    def test_a_click_as_a_lap_or_a_bar_begins_changes_one_beat(self):
        tab = self.tab
        for width, beat_before in [(960, 30), (800, 30), (960, 1)]:
            with self.subTest(width=width, beat_before=beat_before):
                tab.visit(width)
                tab.press(".play")
                tab.wait_for_beat(beat_before)
                x, y = tab.middle("spot-20-6")
                tab.mouse("Moved", x, y, False)
                tab.wait_for_slide(tab.run("score.scrollLeft"), 1)
                tab.mouse("Pressed", x, y, True)
                time.sleep(0.1)
                tab.mouse("Released", x, y, False)

                step, _ = place(tab.run("pressed.id"))
                self.expect_one_step(with_fish([step], 6))

    def press_during_a_slide(self, dice, row):
        """Starts a slide either way, in a window of any narrow width, and presses the mouse on the way."""
        tab = self.tab
        width = dice.randrange(360, 1000)
        tab.visit(width)
        beats = dice.choice([4, 32])
        for _ in range(beats):
            tab.press('[aria-label="Play one beat"]')
        tab.wait_until(f"score.scrollLeft + 1 >= Math.min({32 * (beats - 4)}, score.scrollWidth - score.clientWidth)")

        x, y = dice.randrange(150, width - 120), tab.middle(row)[1]
        tab.mouse("Moved", x, y, False)
        start = tab.run("score.scrollLeft")
        tab.press('[aria-label="Play one beat"]')
        tab.wait_for_slide(start, dice.randrange(1, 40))
        tab.mouse("Pressed", x, y, True)
        time.sleep(dice.uniform(0.05, 0.4))
        return x, y

    def test_a_click_or_a_stroke_changes_what_it_would_if_the_score_were_still(self):
        tab, dice = self.tab, random.Random(1)
        for beats in [0, 0, 0, 0, -2, -1, 1, 2]:
            with self.subTest(beats=beats):
                # Lagoon has no fish on these two rows, so a click adds one.
                degree = dice.choice([3, 6])
                x, y = self.press_during_a_slide(dice, f"spot-0-{degree}")
                x += 32 * beats
                if beats:
                    tab.mouse("Moved", x, y, True)
                tab.mouse("Released", x, y, False)

                first, _ = place(tab.run("pressed.id"))
                last = first + beats
                self.expect_one_step(with_fish(range(min(first, last), max(first, last) + 1), degree))

    def test_a_click_in_the_strip_marks_the_beat_that_was_pressed(self):
        tab, dice = self.tab, random.Random(2)
        for _ in range(3):
            x, y = self.press_during_a_slide(dice, "moment-0")
            tab.mouse("Released", x, y, False)
            marked = tab.run("document.querySelector('.moment[aria-pressed=true]')?.id")
            self.assertEqual(marked, tab.run("pressed.id"))


if __name__ == "__main__":
    unittest.main()
