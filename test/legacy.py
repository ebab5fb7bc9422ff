#!/usr/bin/env python3
"""Tests the old Python module by itself, including the faults that the command is there to avoid."""

import itertools
import math
import pathlib
import sys
import unittest

sys.dont_write_bytecode = True
sys.path.insert(0, str(pathlib.Path(__file__).resolve().parent.parent / "legacy"))
from camera_move import ORDERS, read_move, to_angles, to_orientation, write_move

HEADER = "camera-move 1\norder xyz\n"


class OldModule(unittest.TestCase):
    def assert_same_orientation(self, a, b):
        self.assertLess(min(math.dist(a, b), math.dist(a, [-part for part in b])), 1e-9)

    def test_the_order_names_turns_about_fixed_axes(self):
        self.assert_same_orientation(to_orientation((90, 90, 0), "xyz"), (0.5, 0.5, 0.5, -0.5))
        self.assert_same_orientation(to_orientation((90, 90, 0), "yxz"), (0.5, 0.5, 0.5, 0.5))

    def test_angles_give_back_their_orientation(self):
        for order in ORDERS:
            for angles in itertools.product((-180, -90, -35, 0, 20, 90, 140), repeat=3):
                orientation = to_orientation(angles, order)
                again = to_orientation(to_angles(orientation, order), order)
                self.assert_same_orientation(again, orientation)

    def test_the_writer_sorts_frames_and_rounds_angles(self):
        poses = [(2, to_orientation((1.23456, -0.0001, -20), "xyz")), (-1, (2, 0, 0, 0))]
        self.assertEqual(write_move(poses), HEADER + "-1 0.000 0.000 0.000\n2 1.235 0.000 -20.000\n")

    def test_the_reader_blends_in_straight_lines(self):
        move = read_move(HEADER + "1 0 10 400\n5 8 -10 440\n")
        self.assertEqual(
            [move.angles_at(time) for time in (0, 1, 2, 5, 9)],
            [(0, 10, 400), (0, 10, 400), (2, 5, 410), (8, -10, 440), (8, -10, 440)],
        )

    def test_a_pan_through_half_a_turn_spins_the_wrong_way(self):
        poses = [(1, to_orientation((0, 0, 179), "xyz")), (2, to_orientation((0, 0, 181), "xyz"))]
        self.assertEqual(read_move(write_move(poses)).angles_at(1.5), (0, 0, 0))

    def test_the_reader_refuses_damaged_files(self):
        bodies = ["", "1 0 0\n", "1.5 0 0 0\n", "1 nan 0 0\n", "1 0 0 0\n1 0 0 0\n"]
        for text in ["", "camera-move 1\norder xyx\n1 0 0 0\n"] + [HEADER + body for body in bodies]:
            with self.assertRaises(ValueError):
                read_move(text)


unittest.main()
