#!/usr/bin/env python3
"""Records the built page in Chromium, and measures what reaches its loudspeaker.

A page test can see which sounds were asked for, but not what the synthesizer makes of them.
"""
import array
import cmath
import functools
import http.server
import json
import math
import os
import queue
import re
import subprocess
import sys
import tempfile
import threading
import unittest
from pathlib import Path

from chromium import chromium_command

SITE = Path(os.environ["SITE"])
MICROPHONE = Path(__file__).with_name("microphone.js")
SAMPLE_RATE = 22050

# The page schedules each sound this many seconds after its press.
LATENCY = 0.06


class Studio(http.server.SimpleHTTPRequestHandler):
    """Serves the site with the microphone in it."""

    def do_GET(self):
        if self.path == "/take":
            self.reply("application/json", json.dumps(self.server.take))
        elif self.path == "/microphone.js":
            self.reply("text/javascript", MICROPHONE.read_text())
        elif self.path.startswith("/?"):
            # The page's content policy needn't allow the microphone's requests, so it's left out.
            page = re.sub(r'<meta http-equiv="Content-Security-Policy"[^>]*>', "", (SITE / "index.html").read_text())
            self.reply("text/html", page.replace("<title>", '<script src="/microphone.js"></script><title>', 1))
        else:
            super().do_GET()

    def do_POST(self):
        body = self.rfile.read(int(self.headers["Content-Length"]))
        self.reply("text/plain", "")
        self.server.replies.put((self.path, body))

    def reply(self, kind, text):
        self.send_response(200)
        self.send_header("Content-Type", f"{kind}; charset=utf-8")
        self.end_headers()
        self.wfile.write(text.encode())

    def log_message(self, *_):
        pass


def record(presses, fish="", scale="major", threshold=16):
    """Opens a loop at the fastest tempo, presses each (time, label), and returns the samples."""
    server = http.server.ThreadingHTTPServer(("127.0.0.1", 0), functools.partial(Studio, directory=SITE))
    server.take = {"presses": presses, "seconds": math.ceil(presses[-1][0]) + 3}
    server.replies = queue.Queue()
    threading.Thread(target=server.serve_forever, daemon=True).start()
    address = f"http://127.0.0.1:{server.server_port}/?loop={scale}-280-{threshold}-{fish:0<32}"
    with tempfile.TemporaryDirectory(ignore_cleanup_errors=True) as profile:
        command = chromium_command(profile, address)
        browser = subprocess.Popen(command, stdout=subprocess.DEVNULL, stderr=subprocess.DEVNULL)
        try:
            path, body = server.replies.get(timeout=90)
        except queue.Empty:
            sys.exit("The page never sent its recording.")
        finally:
            browser.terminate()
            browser.wait()
            server.shutdown()
            server.server_close()

    assert path == "/samples", body.decode()
    return array.array("f", body)


def beats(count, apart):
    return [(apart * beat, "Play one beat") for beat in range(count)]


def clip(samples, press, start, end):
    """The part from `start` to `end` seconds into the sound of the press at that time."""
    return samples[round((press + LATENCY + start) * SAMPLE_RATE):round((press + LATENCY + end) * SAMPLE_RATE)]


def peak(samples):
    return max(map(abs, samples))


def fourier(values):
    if len(values) == 1:
        return values
    evens, odds = fourier(values[::2]), fourier(values[1::2])
    turned = [cmath.exp(-1j * math.pi * i / len(odds)) * odd for i, odd in enumerate(odds)]
    return [a + b for a, b in zip(evens, turned)] + [a - b for a, b in zip(evens, turned)]


def loudest(samples, low=20, high=10000):
    """The frequency and the amplitude of the strongest tone in that band, to within 1.4 Hz."""
    size = 16384
    faded = [x * math.sin(math.pi * i / len(samples)) ** 2 for i, x in enumerate(samples)]
    bins = fourier(faded + [0] * (size - len(samples)))
    best = max(range(low * size // SAMPLE_RATE, high * size // SAMPLE_RATE), key=lambda i: abs(bins[i]))
    return best * SAMPLE_RATE / size, 4 * abs(bins[best]) / len(samples)


class Sound(unittest.TestCase):
    def test_each_fish_sounds_at_its_own_pitch(self):
        # Between them, these have all 13 notes. The figures are equal temperament's, with A at 440.
        for scale, pitches in [
            ("lydian", [261.6, 293.7, 329.6, 370.0, 392.0, 440.0, 493.9, 523.3]),
            ("hijaz", [261.6, 277.2, 329.6, 349.2, 392.0, 415.3, 466.2, 523.3]),
            ("minor", [261.6, 293.7, 311.1, 349.2, 392.0, 415.3, 466.2, 523.3]),
        ]:
            samples = record(beats(8, apart=3), "12345678", scale, threshold=64)
            for beat, pitch in enumerate(pitches):
                with self.subTest(scale=scale, pitch=pitch):
                    hertz, amplitude = loudest(clip(samples, 3 * beat, 0, 0.2))
                    self.assertAlmostEqual(hertz, pitch, delta=1.5)
                    self.assertGreater(amplitude, 0.05)

                    # It starts on its beat, and the one before has died away.
                    self.assertLess(peak(clip(samples, 3 * beat, -0.05, 0)), 0.001)
                    self.assertGreater(peak(clip(samples, 3 * beat, 0, 0.03)), 0.05)

    def test_a_snap_thumps_and_a_flinch_gulps(self):
        # A new clam's first note has a surprise of 13. It comes on a beat that has no hum.
        calm, flinch, snap = (record(beats(2, apart=3), "01", threshold=limit) for limit in [64, 13, 12])

        # The thump falls to a bass that's below the hum, and stands out from the note.
        hertz, amplitude = loudest(clip(snap, 3, 0.16, 0.46))
        self.assertLess(hertz, 60)
        self.assertGreater(amplitude, 0.04)
        self.assertGreater(peak(clip(snap, 3, 0, 0.1)), 2 * peak(clip(calm, 3, 0, 0.1)))
        for quiet in [calm, flinch]:
            self.assertLess(loudest(clip(quiet, 3, 0.16, 0.46), high=150)[1], 0.001)

        # The gulp rises from below the lowest note.
        self.assertGreater(loudest(clip(flinch, 3, 0, 0.04), high=200)[1], 0.05)
        self.assertLess(loudest(clip(calm, 3, 0, 0.04), high=200)[1], 0.02)

    def test_a_wider_shell_thumps_harder(self):
        # The shell is 32% open before the first of these, and wide open before the second.
        narrow = record(beats(2, apart=3), "01", threshold=12)
        wide = record(beats(32, apart=3), "1353" * 7 + "1357")
        narrow_bass = loudest(clip(narrow, 3, 0.16, 0.46), high=60)[1]
        self.assertGreater(loudest(clip(wide, 3 * 31, 0.16, 0.46), high=60)[1], 1.5 * narrow_bass)

    def test_the_clam_hums_on_every_other_beat_and_louder_as_it_opens(self):
        # Rests open it from 32% to 100%.
        samples = record(beats(37, apart=3))
        self.assertLess(loudest(clip(samples, 0, 0.05, 0.5))[0], 140)
        first, second, last = (peak(clip(samples, 3 * beat, 0, 1)) for beat in [0, 1, 36])
        self.assertGreater(first, 0.01)
        self.assertLess(second, 0.001)
        self.assertGreater(last, 2 * first)

    def test_nothing_clips_at_the_fastest_tempo(self):
        # One of these snaps again and again. The other piles up a note's echoes, and then slams.
        for fish in ["13572468" * 4, "1" * 31 + "8"]:
            self.assertTrue(0.5 < peak(record(beats(64, apart=60 / 280), fish, threshold=4)) < 1)


if __name__ == "__main__":
    unittest.main()
