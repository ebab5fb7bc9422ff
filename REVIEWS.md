# Reviews

## 2027-01-09, of 2d07cca
One bug was found, and it's about speed. Angles below are about x, y and z, in the order xyz.

### Bug: a camera tilted to 89.9° takes minutes with `--tolerance 0.2`
**Input.** An hour of film, tilted to 89.9° and panning 1° a frame. That tilt is a common way to stay
off gimbal lock, and 0.2 is the tolerance that README.md suggests for `--places 1`.

    PYTHONPATH=legacy python3 -B - > tmp/pan.csv <<'END'
    from camera_move import to_orientation
    print("frame,qw,qx,qy,qz")
    for frame in range(86_400):
        print(frame, *to_orientation((0, 89.9, frame), "xyz"), sep=",")
    END
    tmp/main tmp/pan.csv --out tmp/pan.move --places 1 --tolerance 0.2

**The right answer** comes in about 10 seconds. README.md promises that for an hour of film, and at
most 30 for a whip pan. Without `--tolerance 0.2`, the same file is written in 11 seconds.

**What it did.** It took 180 seconds, with nothing else running. The file was right.

| Tilt | Pan on each frame | Options | Seconds |
|-|-|-|-|
| 89.9° | 1° | none | 11 |
| 89.9° | 1° | `--places 1` | 11 |
| 89.9° | 1° | `--tolerance 0.2` | 166 |
| 89.9° | 1° | `--places 1 --tolerance 0.2` | 180 |
| 89.9° | 30° | `--places 1 --tolerance 0.2` | 229* |
| 89.8° | 30° | `--places 1 --tolerance 0.2` | 12* |
| 89.91° | 170° | none | 26* |
| 89.91° | 170° | `--places 1 --tolerance 0.2` | Stopped after about 590* |

\* Up to three ran at once, on four cores.

### For the owner to decide
Each of these was seen, and could hurt a user. README.md or NOTES.md allows all but the third.
1. **Repair removes some turns that were keyed by hand, and exits with 0.** A turntable keyed as
   `1001 0 0 -180` and `1101 0 0 180` comes back as -180 on both, so the camera stands still. A pan
   from -135 to 135 over those frames becomes one to -225, going the other way. The report only says
   "1 jump". Should a jump across skipped frames always be refused, or at least be named?
2. **An input that's cut inside its last number gives a wrong frame, and exits with 0.** With
   examples/turn.csv cut after its last `0.6`, frame 1005 is `0.034 103.009 183.158`, and not
   `1.000 98.000 184.000`. Should a missing last newline get a warning?
3. **Ditto marks in an ignored column drop frames, and it exits with 0.** If frames 2 and 3 each have
   just `"` in a column of notes, the move has frames 1, 2 and 4. That's valid CSV, where the two marks
   quote a line break, so it isn't counted as a bug. Should a cell that spans lines be refused?
4. **A wider tolerance can turn a success into a refusal, whose message says to widen it.** Take two
   frames, (-91.01, 87.34, 160.22) and (-18.64, 90.19, 124.88), with `--order xyz --places 1`. They're
   written at a tolerance of 0.1, 0.15 or 0.3, and refused at 0.2. This is NOTES.md's second question.
5. **`--places` by itself refuses ordinary shots.** One frame panned to 10.04° is refused with
   `--places 1`, though the ticket says that it's rounded. This is NOTES.md's first question.
6. **Some spins and reversals aren't flagged.** A steady pan of 180° a frame is stored as 0, 180, 0,
   180. With `--order xyz`, a nearly still camera at 89.97° can have two angles that each turn 90° a
   frame. Both report 0 swings, which is true of the picture, but a rig would move its motors that way.

### What was tried, with nothing else found
- 5,000 short random shots, judged by separate Python: tumbles, half turns, rounding ties, and 10^-10°
  to 3° from gimbal lock, under many tolerances, swing limits and orders. Each was written, written
  with fewer places, checked and repaired. Frames, tolerance, jumps, figures and exit codes all held.
- About 18,000 shots built from angles known not to swing, on and beside the pole. None got a swing.
- Odd CSV and move files: byte-order marks, line ends, quotes, ragged rows, extreme numbers, the same
  content twice, and a column named `camera-move 1`. Also odd values for each option.
- Links, pipes and folders as paths, the shot as its own output, two runs at once, and 36 timed kills.
  The move file was always whole. Under a small `ulimit -f`, the call to Python panics with "too many
  open files", and the old move file is kept.
- A million frames were written in 69 seconds, repaired in 79 and checked in 6.
