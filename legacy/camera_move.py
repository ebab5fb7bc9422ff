"""The old writer and reader of camera move files.

A move file is text. It has a title, an axis order, and then a line for each frame:

    camera-move 1
    order xyz
    1001 0.000 10.000 179.500
    1002 0.000 10.000 -179.500

A frame's line has its number and its angles about x, y and z, in degrees, rounded to three places.
The columns are always x, y, z. The order says which turn is made first, second and last, about the
world's fixed, right-handed axes.

An orientation is a quaternion (w, x, y, z).
"""

import bisect
import math

TITLE = "camera-move 1"
ORDERS = ("xyz", "xzy", "yxz", "yzx", "zxy", "zyx")


def multiply(a, b):
    """Returns the rotation b followed by the rotation a."""
    aw, ax, ay, az = a
    bw, bx, by, bz = b
    return (
        aw * bw - ax * bx - ay * by - az * bz,
        aw * bx + ax * bw + ay * bz - az * by,
        aw * by - ax * bz + ay * bw + az * bx,
        aw * bz + ax * by - ay * bx + az * bw,
    )


def to_orientation(angles, order):
    """Returns the orientation that the angles about x, y and z stand for."""
    turns = []
    for axis in map("xyz".index, order):
        half = math.radians(angles[axis]) / 2
        turn = [math.cos(half), 0.0, 0.0, 0.0]
        turn[1 + axis] = math.sin(half)
        turns.append(turn)
    first, middle, last = turns
    return multiply(last, multiply(middle, first))


def to_matrix(orientation):
    length = math.hypot(*orientation)
    w, x, y, z = (part / length for part in orientation)
    return (
        (1 - 2 * (y * y + z * z), 2 * (x * y - w * z), 2 * (x * z + w * y)),
        (2 * (x * y + w * z), 1 - 2 * (x * x + z * z), 2 * (y * z - w * x)),
        (2 * (x * z - w * y), 2 * (y * z + w * x), 1 - 2 * (x * x + y * y)),
    )


def to_angles(orientation, order):
    """Returns angles about x, y and z. The middle turn is within 90 degrees, and the others 180."""
    m = to_matrix(orientation)
    i, j, k = map("xyz".index, order)
    sign = 1 if order in ("xyz", "yzx", "zxy") else -1
    middle_cosine = math.hypot(m[i][i], m[j][i])
    radians = [0.0, 0.0, 0.0]
    radians[j] = math.atan2(-sign * m[k][i], middle_cosine)
    if middle_cosine > 1e-9:
        radians[i] = math.atan2(sign * m[k][j], m[k][k])
        radians[k] = math.atan2(sign * m[j][i], m[i][i])
    else:  # Gimbal lock: the first and last axes line up, so the last one does all the turning.
        radians[k] = math.atan2(-sign * m[i][j], m[j][j])
    return tuple(map(math.degrees, radians))


def write_move(poses, order="xyz"):
    """Returns the move file for (frame, orientation) pairs.

    Each frame is converted without a look at its neighbors, which is why its angles can jump.
    """
    if order not in ORDERS:
        raise ValueError(f"unknown axis order {order!r}")
    lines = [TITLE, f"order {order}"]
    for frame, orientation in sorted(poses):
        x, y, z = to_angles(orientation, order)
        lines.append(f"{frame} {x:z.3f} {y:z.3f} {z:z.3f}")
    return "\n".join(lines) + "\n"


class Move:
    """A move file that has been read: its order, its rising frame numbers and their angles."""

    def __init__(self, order, frames, angles):
        self.order = order
        self.frames = frames
        self.angles = angles

    def angles_at(self, time):
        """Blends each angle in a straight line between frames, and holds it beyond the ends."""
        after = bisect.bisect_right(self.frames, time)
        if after == 0:
            return self.angles[0]
        if after == len(self.frames):
            return self.angles[-1]
        start, end = self.frames[after - 1], self.frames[after]
        share = (time - start) / (end - start)
        return tuple(a + (b - a) * share for a, b in zip(self.angles[after - 1], self.angles[after]))

    def orientation_at(self, time):
        return to_orientation(self.angles_at(time), self.order)


def read_move(text):
    """Returns the Move in a file's text, or raises ValueError."""
    lines = text.splitlines()
    if len(lines) < 3 or lines[0] != TITLE:
        raise ValueError("not a camera move file with at least one frame")
    label, _, order = lines[1].partition(" ")
    if label != "order" or order not in ORDERS:
        raise ValueError("line 2: expected an axis order")

    frames, angles = [], []
    for number, line in enumerate(lines[2:], start=3):
        try:
            frame, x, y, z = line.split()
            frame, stored = int(frame), (float(x), float(y), float(z))
        except ValueError:
            raise ValueError(f"line {number}: expected a frame and three angles") from None
        if not all(map(math.isfinite, stored)):
            raise ValueError(f"line {number}: an angle isn't finite")
        if frames and frame <= frames[-1]:
            raise ValueError(f"line {number}: frame numbers have to rise")
        frames.append(frame)
        angles.append(stored)
    return Move(order, frames, angles)
