#!/usr/bin/env python3
"""Times the built command on and beside gimbal lock, against an ordinary shot of the same length."""

import os
import pathlib
import random
import subprocess
import sys
import time
import unittest

sys.dont_write_bytecode = True
sys.path.insert(0, str(pathlib.Path(__file__).resolve().parent.parent / "legacy"))
from camera_move import multiply, to_orientation

FRAMES = int(os.environ.get("TIMED_FRAMES", 4_320))  # Three minutes. An hour is 86,400.


def ordinary():
    gauss, orientation, rates = random.Random(1).gauss, (1, 0, 0, 0), [2, 0, 0]
    for _ in range(FRAMES):
        yield orientation
        rates = [0.95 * rate + gauss(0, 0.4) for rate in rates]
        orientation = multiply(orientation, to_orientation(rates, "xyz"))


def pan(tilt, stride):
    return (to_orientation((0, tilt, frame * stride), "xyz") for frame in range(FRAMES))


def save(name, orientations):
    rows = (",".join(map(repr, (frame, *parts))) for frame, parts in enumerate(orientations))
    pathlib.Path(name).write_text("\n".join(["frame,qw,qx,qy,qz", *rows]))


class Speed(unittest.TestCase):
    @classmethod
    def setUpClass(cls):
        save("ordinary.csv", ordinary())

    def seconds_to_write(self, shot, options=""):
        command = [os.environ["PROGRAM"], shot, "--out", "timed.move", *options.split()]
        start = time.monotonic()
        run = subprocess.run(command, capture_output=True, encoding="utf-8")
        self.assertEqual((run.stderr, run.returncode), ("", 1 if "swing: " in run.stdout else 0))
        return time.monotonic() - start

    def assert_quick(self, orientations, options):
        """Other work on the machine can slow any one run, so a pair of runs gets three tries."""
        save("timed.csv", orientations)
        for _ in range(3):
            usual = self.seconds_to_write("ordinary.csv")
            ratio = self.seconds_to_write("timed.csv", options) / usual
            if ratio <= 3:
                return
        self.fail(f"it took {ratio:.1f} times as long as an ordinary shot")

    def test_a_slow_pan_a_tenth_of_a_degree_from_the_pole(self):
        self.assert_quick(pan(89.9, 1), "--tolerance 0.2")

    def test_a_whip_pan_beside_the_pole(self):
        self.assert_quick(pan(89.91, 170), "--places 1 --tolerance 0.2")

    def test_a_slow_pan_in_whole_degrees(self):
        self.assert_quick(pan(89, 0.2), "--places 0 --tolerance 2 --swing 1")


unittest.main()
