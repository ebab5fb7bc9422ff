#!/usr/bin/env python3
"""Runs the built command on real files, and judges what it writes with matrices of its own."""

import decimal
import math
import os
import pathlib
import random
import re
import subprocess
import sys
import unittest

sys.dont_write_bytecode = True
sys.path.insert(0, str(pathlib.Path(__file__).resolve().parent.parent / "legacy"))
from camera_move import ORDERS, multiply, read_move, to_matrix, to_orientation, write_move

LONG_SHOT_FRAMES = int(os.environ.get("LONG_SHOT_FRAMES", 86_400))  # An hour, at 24 a second.


def matrix_of_angles(angles, order):
    rows = [[1, 0, 0], [0, 1, 0], [0, 0, 1]]
    for axis in map("xyz".index, order):
        cos, sin = math.cos(math.radians(angles[axis])), math.sin(math.radians(angles[axis]))
        u, v = rows[(axis + 1) % 3], rows[(axis + 2) % 3]
        rows[(axis + 1) % 3] = [cos * a - sin * b for a, b in zip(u, v)]
        rows[(axis + 2) % 3] = [sin * a + cos * b for a, b in zip(u, v)]
    return rows


def degrees_off(angles, order, orientation):
    a, b = matrix_of_angles(angles, order), to_matrix(orientation)
    distance = math.hypot(*map(math.dist, a, b))
    return math.degrees(2 * math.asin(min(1, distance / math.sqrt(8))))


def slerp(a, b, share):
    dot = sum(p * q for p, q in zip(a, b))
    arc = math.acos(min(1, abs(dot)))
    weight = math.copysign(math.sin(share * arc), dot)
    return [math.sin((1 - share) * arc) * p + weight * q for p, q in zip(a, b)]


def highest(measure):
    """Returns a measure's peak over a step, by closing in on each hump that its 64ths show."""
    sizes = [measure(part / 64) for part in range(65)]
    peaks = list(sizes)
    for part in range(65):
        low, high = max(part - 1, 0), min(part + 1, 64)
        if sizes[part] == max(sizes[low : high + 1]):
            for _ in range(35):
                third = (high - low) / 3
                if measure((low + third) / 64) < measure((high - third) / 64):
                    low += third
                else:
                    high -= third
            peaks.append(measure(low / 64))
    return max(peaks)


def unit(parts):
    return [part / math.hypot(*parts) for part in parts]


def beside_the_pole(count, seed, order):
    """Returns a shot that wanders around gimbal lock, between 0.001° and 10° from it."""
    rng = random.Random(seed)
    first, middle, last = map("xyz".index, order)
    poses, angles, pole = {}, [0, 0, 0], rng.choice([90, -90])
    for frame in range(count):
        stride = rng.uniform(-180, 180)
        angles[first] += stride
        angles[middle] = pole + rng.choice([1, -1]) * 10 ** rng.uniform(-3, 1)
        angles[last] += rng.choice([stride, -stride]) + rng.gauss(0, 5)
        poses[frame] = to_orientation(angles, order)
    return poses


def tumble(count, seed, speed):
    """Returns a shot that turns about a wandering axis, and skips some frame numbers."""
    rng = random.Random(seed)
    poses, frame, orientation, rates = {}, -50, (1, 0, 0, 0), [speed, 0, 0]
    for _ in range(count):
        poses[frame] = orientation
        frame += rng.choice([1, 1, 1, 4])
        rates = [0.95 * rate + rng.gauss(0, speed / 5) for rate in rates]
        orientation = multiply(orientation, to_orientation(rates, "xyz"))
    return poses


def jumps_in(text):
    """Returns the frames after which a move file's angles change by more than half a turn."""
    rows = [list(map(decimal.Decimal, line.split())) for line in text.splitlines()[2:]]
    return [
        int(before[0])
        for before, after in zip(rows, rows[1:])
        if max(abs(b - a) for a, b in zip(before[1:], after[1:])) > 180
    ]


def with_places(text, places):
    """Returns a move file with each angle rounded by itself, and halves going away from zero."""
    title, order, *lines = text.splitlines()
    unit = decimal.Decimal(10) ** -places
    rows = [title, order]
    for frame, *angles in map(str.split, lines):
        rounded = [decimal.Decimal(angle).quantize(unit, decimal.ROUND_HALF_UP) for angle in angles]
        rows.append(" ".join([frame, *(f"{angle:zf}" for angle in rounded)]))
    return "\n".join(rows) + "\n"


def excess(swings):
    """Returns how many thousandths of a degree the swings are over the default limit, in all."""
    return sum(round(size * 1000) - 100 for size in swings.values())


def shot_in(text):
    move = read_move(text)
    return {frame: move.orientation_at(frame) for frame in move.frames}


def run_command(*args, stdout=subprocess.PIPE):
    command = [os.environ["PROGRAM"], *args]
    return subprocess.run(command, stdout=stdout, stderr=subprocess.PIPE, encoding="utf-8")


class Command(unittest.TestCase):
    def write(self, poses, *options, tolerance=None):
        """Runs the command, checks the spec's rules, and returns the move and its swings by frame."""
        rows = [",".join(map(repr, (frame, *poses[frame]))) for frame in poses]
        random.Random(0).shuffle(rows)
        pathlib.Path("shot.csv").write_text("\n".join(["frame,qw,qx,qy,qz", *rows]))
        return self.write_from("shot.csv", poses, *options, tolerance=tolerance)

    def write_from(self, given, poses, *options, tolerance=None):
        if tolerance:
            options += ("--tolerance", str(tolerance))
        run = run_command(given, "--out", "shot.move", *options)
        self.assertEqual(run.stderr, "")
        flagged = re.findall(r"^swing: frames (\S+) to \S+, (\S+)°$", run.stdout, re.MULTILINE)
        self.assertEqual(run.returncode, 1 if flagged else 0)

        text = pathlib.Path("shot.move").read_text()
        move = read_move(text)
        self.assertEqual(move.frames, sorted(poses))
        for frame, angles in zip(move.frames, move.angles):
            self.assertLessEqual(degrees_off(angles, move.order, poses[frame]), tolerance or 0.01)
        self.assertEqual(jumps_in(text), [])
        return move, {int(frame): float(size) for frame, size in flagged}

    def check_swings(self, poses, order, limit=0.1, tolerance=None):
        """Checks that just the steps that swing are flagged, with their sizes to 0.001°."""
        options = ["--order", order, "--swing", str(limit)]
        move, swings = self.write(poses, *options, tolerance=tolerance)
        self.assertEqual(move.order, order)
        self.check_steps(zip(move.frames, move.frames[1:]), poses, move, swings, limit)

    def check_steps(self, steps, poses, move, swings, limit=0.1):
        for start, end in steps:
            worst = highest(
                lambda share: degrees_off(
                    move.angles_at(start + (end - start) * share),
                    move.order,
                    slerp(poses[start], poses[end], share),
                )
            )
            if start in swings:
                self.assertGreater(swings[start], limit)
                self.assertAlmostEqual(swings[start], worst, delta=0.001)
            else:
                self.assertLess(worst, limit + 0.001)

    def test_swings_are_flagged_as_a_much_finer_look_finds_them(self):
        for seed, order in enumerate(ORDERS):
            self.check_swings(tumble(300, seed, speed=[3, 8, 30][seed % 3]), order)

    def test_swings_on_steps_of_any_size(self):
        for seed, order in enumerate(ORDERS):
            gauss = random.Random(seed).gauss
            poses = {frame: unit([gauss(0, 1) for _ in range(4)]) for frame in range(100)}
            self.check_swings(poses, order, limit=[0, 20][seed % 2])

    def test_swings_beside_gimbal_lock(self):
        for seed, order in enumerate(ORDERS):
            limit, tolerance = [0.1, 0][seed % 2], [0.002, None, 2][seed % 3]
            self.check_swings(beside_the_pole(200, seed, order), order, limit, tolerance)

    def test_fewer_places_round_the_usual_move_and_are_reported_as_written(self):
        for seed, order in enumerate(ORDERS):
            poses = beside_the_pole(100, seed, order) if seed % 2 else tumble(100, seed, speed=8)
            places, tolerance = seed % 3, [2, 0.2, 0.02][seed % 3]
            options = ["--order", order, "--swing", str(tolerance / 4)]
            self.write(poses, *options, tolerance=tolerance)
            expected = with_places(pathlib.Path("shot.move").read_text(), places)
            move, swings = self.write(poses, *options, "--places", str(places), tolerance=tolerance)
            self.assertEqual(pathlib.Path("shot.move").read_text(), expected)
            self.check_steps(zip(move.frames, move.frames[1:]), poses, move, swings, tolerance / 4)

    def test_fewer_places_are_refused_just_when_a_frame_leaves_the_tolerance(self):
        for places in range(3):
            poses, options = tumble(200, places, speed=1), ["--places", str(places)]
            move, _ = self.write(poses, *options, tolerance=2)
            worst = max(
                degrees_off(angles, move.order, poses[frame])
                for frame, angles in zip(move.frames, move.angles)
            )
            self.write(poses, *options, tolerance=math.ceil(worst * 1000) / 1000)

            options += ["--tolerance", str(math.floor(worst * 1000) / 1000)]
            run = run_command("shot.csv", "--out", "refused.move", *options)
            self.assertIn("outside the tolerance (give more --places", run.stderr)
            self.assertEqual((run.returncode, os.path.exists("refused.move")), (2, False))

    def test_twice_the_last_digit_is_tolerance_enough_beside_gimbal_lock(self):
        for seed, order in enumerate(ORDERS):
            places, tolerance = seed % 3, [2, 0.2, 0.02][seed % 3]
            uniform, poses = random.Random(seed).uniform, {}
            for frame in range(600):
                tilt = 90 - (15 * tolerance if frame % 2 else uniform(0.8, 1) * tolerance)
                angles = (uniform(-180, 180), tilt, uniform(-180, 180))
                poses[frame] = to_orientation([angles[order.index(axis)] for axis in "xyz"], order)
            self.write(poses, "--order", order, "--places", str(places), tolerance=tolerance)

    def check(self, text):
        """Checks a move file, requires its jumps to be listed, and returns its swings by frame."""
        pathlib.Path("old.move").write_text(text)
        run = run_command("old.move", "--check")
        jumps = re.findall(r"^jump: frames (\S+) to \S+$", run.stdout, re.MULTILINE)
        swings = re.findall(r"^swing: frames (\S+) to \S+, (\S+)°$", run.stdout, re.MULTILINE)
        self.assertEqual((run.stderr, run.returncode), ("", 1 if jumps or swings else 0))
        self.assertEqual(list(map(int, jumps)), jumps_in(text))
        return {int(frame): float(size) for frame, size in swings}

    def repair(self, text, *options):
        pathlib.Path("old.move").write_text(text)
        move, swings = self.write_from("old.move", shot_in(text), *options)
        self.assertEqual(pathlib.Path("old.move").read_text(), text)
        return move, swings

    def test_the_old_writers_files_are_checked_and_repaired(self):
        for seed, order in enumerate(ORDERS):
            poses = beside_the_pole(100, seed, order) if seed % 2 else tumble(100, seed, speed=12)
            text = write_move(poses.items(), order)
            old, poses, jumps = read_move(text), shot_in(text), jumps_in(text)
            steps = list(zip(old.frames, old.frames[1:]))
            self.assertTrue(jumps)
            self.check_steps([s for s in steps if s[0] not in jumps], poses, old, self.check(text))
            self.check_steps(steps, poses, *self.repair(text))

    def test_a_file_without_jumps_is_never_made_worse(self):
        for seed, order in enumerate(ORDERS):
            self.write(beside_the_pole(20, seed, order), "--order", order, tolerance=2)
            text = pathlib.Path("shot.move").read_text()
            before = self.check(text)
            for options in [[], ["--order", order]]:
                move, swings = self.repair(text, *options)
                if excess(swings) >= excess(before):
                    self.assertEqual((vars(move), swings), (vars(read_move(text)), before))

    def test_a_long_file_is_checked_and_repaired(self):
        text = write_move(tumble(LONG_SHOT_FRAMES, seed=1, speed=2).items())
        self.assertTrue(self.check(text))
        self.repair(text)

    def test_the_shot_is_not_overwritten_under_another_name(self):
        shot, text = pathlib.Path("only.csv"), "frame,qw,qx,qy,qz\n1,1,0,0,0\n"
        shot.write_text(text)
        os.symlink("only.csv", "soft.csv")
        os.link("only.csv", "hard.csv")
        os.symlink(".", "here")
        for other in ["soft.csv", "hard.csv", "here/only.csv", shot.resolve()]:
            for given, out in [(shot, other), (other, shot)]:
                run = run_command(given, "--out", out)
                self.assertEqual(run.stderr, "movewriter: --out would overwrite the shot\n")
                self.assertEqual((run.returncode, shot.read_text()), (2, text))

    @unittest.skipUnless(os.path.exists("/dev/full"), "needs a file that's always full")
    def test_a_list_of_swings_is_not_lost_in_silence(self):
        pathlib.Path("whip.csv").write_text("frame,qw,qx,qy,qz\n1,1,0,0,0\n2,1,1,1,1\n")
        with open("/dev/full", "w") as full:
            run = run_command("whip.csv", "--out", "whip.move", "--order", "xyz", stdout=full)
        self.assertEqual(run.stderr, "movewriter: the move was written, but its report was lost\n")
        self.assertEqual(run.returncode, 1)

        with open("/dev/full", "w") as full:
            run = run_command("whip.move", "--check", stdout=full)
        self.assertEqual(run.stderr, "movewriter: the file was checked, but its report was lost\n")
        self.assertEqual(run.returncode, 1)

    def test_a_long_shot(self):
        poses = tumble(LONG_SHOT_FRAMES, seed=1, speed=2)
        move, swings = self.write(poses)

        # There are too many steps to judge them all, so this takes the ones near the pole.
        middle = "xyz".index(move.order[1])
        steps = [
            (start, end)
            for start, end, angles in zip(move.frames, move.frames[1:], move.angles)
            if abs(angles[middle] % 180 - 90) < 4
        ]
        self.assertTrue(any(start in swings for start, _ in steps[len(steps) // 2 :]))
        self.check_steps(steps, poses, move, swings)

    def test_a_long_shot_in_whole_degrees(self):
        self.write(tumble(LONG_SHOT_FRAMES // 4, seed=1, speed=2), "--places", "0", tolerance=2)
        self.assertNotIn(".", pathlib.Path("shot.move").read_text())

    def test_a_long_spin_at_gimbal_lock(self):
        noise = random.Random(2).uniform
        poses = {
            frame: to_orientation((noise(-1, 1), 90 + noise(-0.004, 0.004), frame * 25), "xyz")
            for frame in range(LONG_SHOT_FRAMES // 4)
        }
        self.assertEqual(self.write(poses, "--order", "xyz")[1], {})


unittest.main()
