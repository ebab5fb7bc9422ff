"""The Python side of old_module.stet."""
from __future__ import annotations

import camera_move
from stet import OldKey, OldPose


class OldMove:
    def __init__(self, move: camera_move.Move):
        self.move = move

    @staticmethod
    def read(text: str) -> OldMove:
        return OldMove(camera_move.read_move(text))

    def order(self) -> str:
        return self.move.order

    def keys(self) -> list[OldKey]:
        return [OldKey(frame, *angles) for frame, angles in zip(self.move.frames, self.move.angles)]

    def find_frame_beyond(self, limit: int) -> int | None:
        return next((at for at, frame in enumerate(self.move.frames) if abs(frame) > limit), None)

    def quaternions_at(self, times: list[float]) -> list[float]:
        return [part for time in times for part in self.move.orientation_at(time)]


def write(poses: list[OldPose], order: str) -> str:
    return camera_move.write_move([(p.frame, (p.w, p.x, p.y, p.z)) for p in poses], order)
