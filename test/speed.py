#!/usr/bin/env python3
"""Times the built command on and beside gimbal lock, against an ordinary shot of the same length."""

import os
import pathlib
import random
import subprocess
import sys
import time
import unittest

sys.dont_write_bytecode = True
sys.path.insert(0, str(pathlib.Path(__file__).resolve().parent.parent / "legacy"))
from camera_move import ORDERS, multiply, to_orientation

FRAMES = int(os.environ.get("TIMED_FRAMES", 4_320))  # Three minutes. An hour is 86,400.
DRAWN_SHOTS = int(os.environ.get("DRAWN_SHOTS", 20))


def ordinary():
    gauss, orientation, rates = random.Random(1).gauss, (1, 0, 0, 0), [2, 0, 0]
    for _ in range(FRAMES):
        yield orientation
        rates = [0.95 * rate + gauss(0, 0.4) for rate in rates]
        orientation = multiply(orientation, to_orientation(rates, "xyz"))


def pan(tilt, stride, noise=0, order="xyz"):
    """Yields a camera that's tilted about the order's middle axis, and pans about its last."""
    gauss = random.Random(2).gauss
    for frame in range(FRAMES):
        angles = [(0, tilt, frame * stride)[order.index(axis)] for axis in "xyz"]
        shake = to_orientation([gauss(0, noise) for _ in range(3)], "xyz")
        yield multiply(to_orientation(angles, order), shake)


def save(name, orientations):
    rows = (",".join(map(repr, (frame, *parts))) for frame, parts in enumerate(orientations))
    pathlib.Path(name).write_text("\n".join(["frame,qw,qx,qy,qz", *rows]))


class Speed(unittest.TestCase):
    @classmethod
    def setUpClass(cls):
        save("ordinary.csv", ordinary())

    def seconds_to_write(self, shot, options=""):
        command = [os.environ["PROGRAM"], shot, "--out", "timed.move", *options.split()]
        start = time.monotonic()
        run = subprocess.run(command, capture_output=True, encoding="utf-8")
        self.assertEqual((run.stderr, run.returncode), ("", 1 if "swing: " in run.stdout else 0))
        return time.monotonic() - start

    def assert_quick(self, orientations, options, times=3):
        """Other work on the machine can slow any one run, so a pair of runs gets three tries."""
        save("timed.csv", orientations)
        for _ in range(3):
            usual = self.seconds_to_write("ordinary.csv")
            ratio = self.seconds_to_write("timed.csv", options) / usual
            if ratio <= times:
                return
        self.fail(f"it took {ratio:.1f} times as long as an ordinary shot")

    def test_a_slow_pan_a_tenth_of_a_degree_from_the_pole(self):
        self.assert_quick(pan(89.9, 1), "--tolerance 0.2")

    def test_a_whip_pan_beside_the_pole(self):
        self.assert_quick(pan(89.91, 170), "--places 1 --tolerance 0.2")

    def test_a_slow_pan_in_whole_degrees(self):
        self.assert_quick(pan(89, 0.2), "--places 0 --tolerance 2 --swing 1")

    def test_any_pan_that_can_be_moved_onto_the_pole(self):
        choice = random.Random(3).choice
        for _ in range(DRAWN_SHOTS):
            # A step is hardest to judge when moving it onto the pole all but makes it a swing.
            tolerance, swing = choice([(0.01, 0.1), (0.01, 0.005), (0.2, 0.1), (2, 1), (2, 0.1)])
            distance = min(swing, tolerance / 2) * choice([0, 0.5, 0.85, 0.9, 0.995, 1, 1.005])
            tilt = choice([90, -90]) + choice([distance, -distance])
            stride = choice([0, 0.2, 1, 30, 170, 180])
            noise = tolerance * choice([0, 0, 0.003, 0.03, 0.3])
            order, options = choice(ORDERS), f"--tolerance {tolerance} --swing {swing}"

            # These are the whips that README.md allows longer for.
            is_tied = noise == 0 and round(tilt * 10_000) % 10 == 5
            times = 6 if stride == 180 or (stride == 170 and is_tied) else 3
            with self.subTest(tilt=tilt, stride=stride, noise=noise, order=order, options=options):
                self.assert_quick(pan(tilt, stride, noise, order), options, times)


unittest.main()
