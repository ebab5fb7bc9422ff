# Reviews

## 2027-01-09, of 2d07cca
One bug was found, and it's about speed. Angles below are about x, y and z, in the order xyz.

### Bug: a camera tilted to 89.9° takes minutes with `--tolerance 0.2`
**Input.** An hour of film, tilted to 89.9° and panning 1° a frame. That tilt is a common way to stay
off gimbal lock, and 0.2 is the tolerance that README.md suggests for `--places 1`.

    PYTHONPATH=legacy python3 -B - > tmp/pan.csv <<'END'
    from camera_move import to_orientation
    print("frame,qw,qx,qy,qz")
    for frame in range(86_400):
        print(frame, *to_orientation((0, 89.9, frame), "xyz"), sep=",")
    END
    tmp/main tmp/pan.csv --out tmp/pan.move --places 1 --tolerance 0.2

**The right answer** comes in about 10 seconds. README.md promises that for an hour of film, and at
most 30 for a whip pan. Without `--tolerance 0.2`, the same file is written in 11 seconds.

**What it did.** It took 180 seconds, with nothing else running. The file was right.

| Tilt | Pan on each frame | Options | Seconds |
|-|-|-|-|
| 89.9° | 1° | none | 11 |
| 89.9° | 1° | `--places 1` | 11 |
| 89.9° | 1° | `--tolerance 0.2` | 166 |
| 89.9° | 1° | `--places 1 --tolerance 0.2` | 180 |
| 89.9° | 30° | `--places 1 --tolerance 0.2` | 229* |
| 89.8° | 30° | `--places 1 --tolerance 0.2` | 12* |
| 89.91° | 170° | none | 26* |
| 89.91° | 170° | `--places 1 --tolerance 0.2` | Stopped after about 590* |

\* Up to three ran at once, on four cores.

### For the owner to decide
Each of these was seen, and could hurt a user. README.md or NOTES.md allows all but the third.
1. **Repair removes some turns that were keyed by hand, and exits with 0.** A turntable keyed as
   `1001 0 0 -180` and `1101 0 0 180` comes back as -180 on both, so the camera stands still. A pan
   from -135 to 135 over those frames becomes one to -225, going the other way. The report only says
   "1 jump". Should a jump across skipped frames always be refused, or at least be named?
2. **An input that's cut inside its last number gives a wrong frame, and exits with 0.** With
   examples/turn.csv cut after its last `0.6`, frame 1005 is `0.034 103.009 183.158`, and not
   `1.000 98.000 184.000`. Should a missing last newline get a warning?
3. **Ditto marks in an ignored column drop frames, and it exits with 0.** If frames 2 and 3 each have
   just `"` in a column of notes, the move has frames 1, 2 and 4. That's valid CSV, where the two marks
   quote a line break, so it isn't counted as a bug. Should a cell that spans lines be refused?
4. **A wider tolerance can turn a success into a refusal, whose message says to widen it.** Take two
   frames, (-91.01, 87.34, 160.22) and (-18.64, 90.19, 124.88), with `--order xyz --places 1`. They're
   written at a tolerance of 0.1, 0.15 or 0.3, and refused at 0.2. This is NOTES.md's second question.
5. **`--places` by itself refuses ordinary shots.** One frame panned to 10.04° is refused with
   `--places 1`, though the ticket says that it's rounded. This is NOTES.md's first question.
6. **Some spins and reversals aren't flagged.** A steady pan of 180° a frame is stored as 0, 180, 0,
   180. With `--order xyz`, a nearly still camera at 89.97° can have two angles that each turn 90° a
   frame. Both report 0 swings, which is true of the picture, but a rig would move its motors that way.

### What was tried, with nothing else found
- 5,000 short random shots, judged by separate Python: tumbles, half turns, rounding ties, and 10^-10°
  to 3° from gimbal lock, under many tolerances, swing limits and orders. Each was written, written
  with fewer places, checked and repaired. Frames, tolerance, jumps, figures and exit codes all held.
- About 18,000 shots built from angles known not to swing, on and beside the pole. None got a swing.
- Odd CSV and move files: byte-order marks, line ends, quotes, ragged rows, extreme numbers, the same
  content twice, and a column named `camera-move 1`. Also odd values for each option.
- Links, pipes and folders as paths, the shot as its own output, two runs at once, and 36 timed kills.
  The move file was always whole. Under a small `ulimit -f`, the call to Python panics with "too many
  open files", and the old move file is kept.
- A million frames were written in 69 seconds, repaired in 79 and checked in 6.

## 2027-01-09, of 244069a
This second review looked where the first didn't, and found no new bug. The code hasn't changed, so
the bug above is still open. Move files below are in the order xyz.

### For the owner to decide
Each of these was seen, and could hurt a user. None is counted as a bug.
1. **A turntable keyed in half turns is kept only until something else in the file needs repair.**
   `1001 0 0 0`, `1051 0 0 180` and `1101 0 0 360` come back unchanged. Add the jump `1102 0 0 1`, and
   the pan becomes 0, 180, 0, so it turns back halfway, with exit code 0. An unrelated swing, or
   `--order yxz`, can do the same. The report never names that step. README.md does say to key steps of
   less than 180°. Should a half turn keep the direction that the file gave it?
2. **Repair can reverse a turn though no angle steps by as much as 180°.** `1001 0 90 0`,
   `1051 -40 90 150` and `1101 -80 90 300` come back as a pan of 0, -170, -340, with exit code 0. The
   roll and pan add up to 190° a step, so the shorter way is backwards. It also happens at a tilt of
   60°, with steps of -15 and 170. README.md's "steps of less than 180°" is only safe if it means the
   camera's whole turn, and not each angle. Should it say so, or should repair refuse such a step?
3. **Mending one jump can rewrite every angle, even with `--order xyz`.** `1 0 120 178`, `2 0 120 179`
   and `3 0 120 -180` become `-180 60 -2`, `-180 60 -1` and `-180 60 0`, with exit code 0. The picture
   is the same, and NOTES.md allows it, but a rig would start with two motors half a turn away. Should
   a repair start from the file's own first frame?
4. **Repair changes the axis order for a gain that nobody could see.** `1 0 0 0` and `2 20 20 0` come
   back in the order yzx, which takes the swing from 0.877° to 0.868°. README.md allows that. Should
   the file's order stay unless another one removes a swing?
5. **Some hours of film take two to four times what README.md says.** Whoever fixes the bug above may
   want to time these too. Each ran alone, and an ordinary hour took 10 to 14 seconds.

   | Shot | Options | Seconds | README.md says |
   |-|-|-|-|
   | Still at (0, 90, 0), with 0.003° of noise | none | 27 | About 10 |
   | Panning 0.2° a frame at a tilt of 89° | `--places 0 --tolerance 2 --swing 1` | 40 | About 10 |
   | Panning exactly 180° a frame at a tilt of 90° | none | 52 | Up to 30 |

### What was tried, with nothing else found
- 4,000 short random files on and beside the pole, with their answers compared. Playing the shot
  backwards never changed the exit code, and more orders or a wider tolerance never made it worse.
  Every repair with no swings passed `--check`. With a jump added, one smooth file gained a swing in
  repair, of 0.192° where its own angles strayed 0.187°, which README.md allows.
- Other surroundings: a wrong PYTHONHOME or PYTHONPATH, a false camera_move.py in the current folder,
  an empty environment, another locale, closed standard streams, and running through a link or PATH.
- Names that aren't UTF-8 or are 255 bytes long, devices as `--out`, and the shot reached through
  standard input or output. The shot was never changed.
- One core, a busy machine, and 48 runs at once. Pausing a run, signals, killing its Python process,
  and replacing the shot meanwhile. Each left the old move file or a whole new one.
- Numbers as spreadsheets and other programs spell them, inch marks, comments and blank columns. Each
  was read rightly or refused. With `frame` as the last column, a file cut inside its last number
  moves that frame to the start of the shot, which is another form of the first review's item 2.
- A clean file of 360,000 angles, a thousandth apart and up to 10^9°, came back from repair unchanged.
- Four million frames were written in one order in 7 minutes, and checked in 45 seconds.
