# movewriter
movewriter is a command that writes camera move files whose angles don't spin or flip between frames,
so that effects artists get the motion blur that they meant.

A move file holds three rounded angles for each frame, and its reader blends them in straight lines.
The old Python writer converts each frame by itself, so a pan from 179° to 181° is stored as 179 and
-179, and the motion blur shows a full spin. This command replaces that writer. It chooses one axis
order, and among each frame's equivalent angles, across the whole shot. Then it plays the result
through the old Python reader, and flags any **swing** that's left, which is a step between two frames
on which the camera strays too far from the intended motion. It also checks and repairs move files
that already exist.

## Running it
Build it with `stet build`, which needs Python 3.11 or later and a C compiler. That writes tmp/main,
and the folder tmp/main.foreign, which has to stay beside it. Then give it a shot, and the move file
to write. The examples here all run from the top of the project.

    $ tmp/main examples/turn.csv --out tmp/turn.move
    5 frames, axis order xyz
    worst error on a frame: 0.000° (tolerance 0.010°)
    worst error found between frames: 0.017° (swing limit 0.100°)
    0 swings

That shot pans through 180° as it tilts over the pole, where the middle angle is 90° and the other two
turn about the same axis. That's also called gimbal lock. These are its lines from each writer:

    The old writer                  movewriter
    1001 1.000 82.000 176.000       1001 1.000 82.000 176.000
    1002 1.000 86.000 178.000       1002 1.000 86.000 178.000
    1003 0.000 90.000 179.000       1003 1.000 90.000 180.000
    1004 -179.000 86.000 2.000      1004 1.000 94.000 182.000
    1005 -179.000 82.000 4.000      1005 1.000 98.000 184.000

If only an order that suits the shot badly is permitted, some swings remain:

    $ tmp/main examples/turn.csv --out tmp/turn.move --order zyx
    5 frames, axis order zyx
    worst error on a frame: 0.000° (tolerance 0.010°)
    worst error found between frames: 1.579° (swing limit 0.100°)
    3 swings
    swing: frames 1002 to 1003, 0.949°
    swing: frames 1003 to 1004, 1.579°
    swing: frames 1004 to 1005, 0.125°

To mend a swing, permit more orders, or give the shot more frames there.

| Option | Meaning | Default |
|-|-|-|
| `--out MOVE` | The move file to write | Required, unless checking |
| `--check` | Lists a move file's jumps and swings, and writes nothing | |
| `--order ORDER` | Permits xyz, xzy, yxz, yzx, zxy or zyx. Repeat it to permit several | All six |
| `--tolerance DEGREES` | How far off the camera may be on a frame, from 0.002 | 0.01 |
| `--swing DEGREES` | How far it may stray from the intended motion without being flagged | 0.1 |
| `--places N` | Writes a CSV shot's angles with 0, 1, 2 or 3 decimal places | 3 |

It exits with 0 if it wrote a move with no swings, 1 if it wrote one with swings, and 2 for an error.

**A shot** is a CSV file with a frame number and a quaternion on each row, in the columns `frame`,
`qw`, `qx`, `qy` and `qz`. Rows may come in any order, and other columns are ignored. An input
whose first line is `camera-move 1` is a move file instead, and gets repaired.

**No cell may hold a line break,** even in a column that's ignored. In CSV, two ditto marks (`"`) make
one cell of the lines between them, which would lose frames. Such a shot is refused, naming the line
on which the first such cell begins. Write a ditto mark as `""""`.

**An input that was cut short may go unnoticed.** If a CSV or move file ends after a whole line, or
inside a line's last number, it's read as it stands, with frames missing or its last frame wrong.

**A move file** is described in legacy/camera_move.py, which has the old writer and reader.

**The intended motion** between two frames is an even turn about one axis, the shorter way round.
A step's size in the report is the farthest that the old reader strays from it, to within 0.001°.

An hour of film takes up to about 10 seconds. That includes shots on and beside gimbal lock, steady or
noisy, at any tolerance. Two kinds of whip pan take longer: up to 20 seconds for exactly half a turn on
every frame, and 30 to 40 if it's perfectly steady at a tilt that's halfway between two thousandths,
such as 89.9005°. A million frames take 100 seconds and 700 MB, counting Python's.

## Writing fewer places
For a rig that takes only hundredths, tenths or whole degrees, give `--places 2`, `1` or `0`. The
move is chosen as usual, and then each angle is rounded, with halves going away from zero. So -10.125
becomes -10.13, -10.1 or -10. The report keeps its three places, and describes the file as written.
The option is refused if the input is a move file.

**The tolerance still applies.** If rounding takes a frame outside it, nothing is written and the
exit code is 2. Rounding can turn the camera by as much as about 0.015° with two places, 0.15° with
one and 1.5° with none, so a shot often needs a wider `--tolerance`.

**A tolerance of at least 0.02, 0.2 or 2 is always enough,** for two places, one or none. Beside gimbal
lock, the usual move may use it up in moving a frame onto the pole. Only then is another move planned,
which leaves room for the rounding. That takes up to twice as long.

Rounding counts toward a swing too, so with one place or none you may want a wider `--swing`. A later
`--check` can give other sizes, since it takes the rounded angles for the shot.

**Rounding never makes a jump.** On a step of exactly 180°, as from -0.5 to 179.5, the later half goes
toward zero if it has to, giving -1 and 179.

## Checking and repairing a move file
The file has to be one that the old reader accepts. Its frame numbers have to be within 10^14 of
zero, and its angles whole thousandths within 10^9 of zero. Its shot is the orientation that the old
reader shows on each frame.

    $ tmp/main examples/old.move --check
    5 frames, axis order xyz
    1 jump, 1 swing
    jump: frames 2 to 3
    swing: frames 3 to 4, 0.877°

A **jump** is a step on which a stored angle changes by more than 180°. Any other step is measured,
and may be a swing. Checking exits with 0 if it finds neither, 1 if it finds either, and 2 for an
error, such as `--out` or a CSV shot. `--swing` applies, but `--order` and `--tolerance` don't.

    $ tmp/main examples/old.move --out tmp/new.move --order xyz
    before: axis order xyz, 1 jump, 1 swing
    5 frames, axis order xyz
    worst error on a frame: 0.000° (tolerance 0.010°)
    worst error found between frames: 0.877° (swing limit 0.100°)
    1 swing
    swing: frames 3 to 4, 0.877°

A repair has the same exit codes as any other write, and the same options apart from `--places`. It
never overwrites its input.
- It keeps the file's axis order if that's permitted, and the move planned in it has no swings.
  Otherwise it chooses as for a CSV shot. To be sure of keeping the order, name it with `--order`.
- If it keeps the order, the first frame keeps its own angles and the others follow on from them, so
  a rig starts where it did. It starts as for a CSV shot only if that frame is near enough to gimbal
  lock to be moved onto it, or if an angle would otherwise pass 10^9.
- If the file has no jumps and its order is permitted, its own order and angles are written, unless
  the planned move strays strictly less beyond the swing limit, added up over the shot.

**A half turn keeps its direction,** if that step of the file is neither a jump nor a swing. So a
turntable keyed as 0, 180 and 360 goes on round, in any axis order. Where the order can't follow it,
the step is listed as a swing. Any other half turn may go either way.

**Repair can stop a turn that was keyed by hand,** since it takes other steps the shorter way round.
If an angle jumps across skipped frame numbers, and is beyond ±180° at either end, as with 0 on
frame 1001 and 360 on frame 1101, it writes nothing and exits with 2. Every other jump is taken as an
accident, even one from -180 to 180 across a hundred frames, or from 0 to 360 on consecutive ones.
To keep such a turn, key it in steps of less than 180°. That means the camera's whole turn, and not
each angle: at a tilt of 90°, a roll of -40° and a pan of 150° add up to 190°, and get reversed.

An hour of film takes a second or two to check, and about as long to repair as to write. Repair can
take half as long again if every step swings, and longer still for a fast spin with `--swing 0`. A
million frames take 1.2 GB.

## How sure it is
**Every run checks its file before saving it.** The old reader has to find exactly the chosen order,
frames and angles, and point the camera within the tolerance on every frame.

**These things are proved,** for every input:
- No file is saved without passing that check. Only `--out` is written, never with `--check`, and only
  after the system has said that it isn't the input.
- A saved file has each of the input's frame numbers exactly once, and no others. It has one permitted
  axis order, and no angle jumps by more than half a turn.
- Its angles have the number of places that you asked for, rounded as described above.
- Every step that isn't a jump is measured, and a report lists just the jumps and the swings that were
  found. Once that report is printed, the exit code is 1 exactly when it lists something.
- If a file has no jumps and its order is permitted, a repair doesn't increase how far it was measured
  to stray beyond the swing limit in total. If it has no swings either, its order and angles are kept.
  Any other file may gain swings.
- A half turn that a repair is found to reverse is listed, unless it was a jump or a swing already.
- Repair refuses a turn as keyed by hand in just the case that's described above.

**The rest is only tested.** That includes these things:
- The measurements are right, and checking gets the same sizes as writing. The proofs take on trust the
  trigonometry behind the tolerance, the swings and the direction of a half turn.
- The options, the CSV and a move file are read correctly. The proofs start from what was read.
- A valid input is accepted, and a tolerance of 0.02, 0.2 or 2 is enough for fewer places.
- The chosen angles are smooth. At gimbal lock the command tries only a few of the endless choices, so
  it can flag a swing that another choice would just have avoided.
- A repair keeps the file's order and first angles when it can.
- The figures and counts at the top of a report are right.
- A crash, a full disk or a second run leaves a whole move file, and a link to the input is recognized.
