#!/usr/bin/env python3
"""Runs the built command on real files, and judges what it writes with matrices of its own."""

import decimal
import math
import os
import pathlib
import random
import re
import subprocess
import sys
import unittest

sys.dont_write_bytecode = True
sys.path.insert(0, str(pathlib.Path(__file__).resolve().parent.parent / "legacy"))
from camera_move import ORDERS, multiply, read_move, to_matrix, to_orientation

LONG_SHOT_FRAMES = int(os.environ.get("LONG_SHOT_FRAMES", 86_400))  # An hour, at 24 a second.


def matrix_of_angles(angles, order):
    rows = [[1, 0, 0], [0, 1, 0], [0, 0, 1]]
    for axis in map("xyz".index, order):
        cos, sin = math.cos(math.radians(angles[axis])), math.sin(math.radians(angles[axis]))
        u, v = rows[(axis + 1) % 3], rows[(axis + 2) % 3]
        rows[(axis + 1) % 3] = [cos * a - sin * b for a, b in zip(u, v)]
        rows[(axis + 2) % 3] = [sin * a + cos * b for a, b in zip(u, v)]
    return rows


def degrees_off(angles, order, orientation):
    a, b = matrix_of_angles(angles, order), to_matrix(orientation)
    distance = math.hypot(*map(math.dist, a, b))
    return math.degrees(2 * math.asin(min(1, distance / math.sqrt(8))))


def slerp(a, b, share):
    dot = sum(p * q for p, q in zip(a, b))
    arc = math.acos(min(1, abs(dot)))
    weight = math.copysign(math.sin(share * arc), dot)
    return [math.sin((1 - share) * arc) * p + weight * q for p, q in zip(a, b)]


def tumble(count, seed, speed):
    """Returns a shot that turns about a wandering axis, and skips some frame numbers."""
    rng = random.Random(seed)
    poses, frame, orientation, rates = {}, -50, (1, 0, 0, 0), [speed, 0, 0]
    for _ in range(count):
        poses[frame] = orientation
        frame += rng.choice([1, 1, 1, 4])
        rates = [0.95 * rate + rng.gauss(0, speed / 5) for rate in rates]
        orientation = multiply(orientation, to_orientation(rates, "xyz"))
    return poses


class Command(unittest.TestCase):
    def write(self, poses, *options):
        """Runs the command, checks the spec's rules, and returns the move and its swings by frame."""
        rows = [",".join(map(repr, (frame, *poses[frame]))) for frame in poses]
        random.Random(0).shuffle(rows)
        pathlib.Path("shot.csv").write_text("\n".join(["frame,qw,qx,qy,qz", *rows]))
        command = [os.environ["PROGRAM"], "shot.csv", "--out", "shot.move", *options]
        run = subprocess.run(command, capture_output=True, encoding="utf-8")
        self.assertEqual(run.stderr, "")
        flagged = re.findall(r"^swing: frames (\S+) to \S+, (\S+)°$", run.stdout, re.MULTILINE)
        self.assertEqual(run.returncode, 1 if flagged else 0)

        text = pathlib.Path("shot.move").read_text()
        move = read_move(text)
        self.assertEqual(move.frames, sorted(poses))
        for frame, angles in zip(move.frames, move.angles):
            self.assertLessEqual(degrees_off(angles, move.order, poses[frame]), 0.01)
        exact = [list(map(decimal.Decimal, line.split()[1:])) for line in text.splitlines()[2:]]
        for before, after in zip(exact, exact[1:]):
            self.assertLessEqual(max(abs(b - a) for a, b in zip(before, after)), 180)
        return move, {int(frame): float(size) for frame, size in flagged}

    def test_swings_are_flagged_as_a_much_finer_look_finds_them(self):
        for seed, order in enumerate(ORDERS):
            poses = tumble(300, seed, speed=[3, 8, 30][seed % 3])
            move, swings = self.write(poses, "--order", order)
            self.assertEqual(move.order, order)
            for start, end in zip(move.frames, move.frames[1:]):
                worst = max(
                    degrees_off(
                        move.angles_at(start + (end - start) * part / 64),
                        order,
                        slerp(poses[start], poses[end], part / 64),
                    )
                    for part in range(65)
                )
                # The command looks at eighths, so a peak between two of them can read 5% low.
                if start in swings:
                    self.assertTrue(0.1 < swings[start] <= worst + 0.001)
                self.assertLessEqual(worst, swings.get(start, 0.1) * 1.05)

    def test_a_long_shot(self):
        self.write(tumble(LONG_SHOT_FRAMES, seed=1, speed=2))

    def test_a_long_spin_at_gimbal_lock(self):
        noise = random.Random(2).uniform
        poses = {
            frame: to_orientation((noise(-1, 1), 90 + noise(-0.004, 0.004), frame * 25), "xyz")
            for frame in range(LONG_SHOT_FRAMES // 4)
        }
        self.assertEqual(self.write(poses, "--order", "xyz")[1], {})


unittest.main()
