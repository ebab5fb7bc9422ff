# movewriter
Writes camera move files whose angles don't spin or flip between frames.

A move file holds three rounded angles for each frame, and its reader blends them in straight lines.
The old Python writer converts each frame by itself, so a pan from 179° to 181° is stored as 179 and
-179, and the motion blur shows a full spin. This command replaces that writer. It chooses one axis
order, and among each frame's equivalent angles, across the whole shot. Then it plays the result
through the old Python reader, and flags any swing that's left.

## Running it
Build it with `stet build`, which needs Python 3.11 or later and a C compiler. That writes tmp/main,
and the folder tmp/main.foreign, which has to stay beside it.

    $ tmp/main examples/turn.csv --out tmp/turn.move
    5 frames, axis order xyz
    worst error on a frame: 0.000° (tolerance 0.010°)
    worst error found between frames: 0.017° (swing limit 0.100°)
    0 swings

That shot pans through 180° as it tilts over the pole. These are its lines from each writer:

    The old writer                  movewriter
    1001 1.000 82.000 176.000       1001 1.000 82.000 176.000
    1002 1.000 86.000 178.000       1002 1.000 86.000 178.000
    1003 0.000 90.000 179.000       1003 1.000 90.000 180.000
    1004 -179.000 86.000 2.000      1004 1.000 94.000 182.000
    1005 -179.000 82.000 4.000      1005 1.000 98.000 184.000

If only an order that suits the shot badly is permitted, some swings remain:

    $ tmp/main examples/turn.csv --out tmp/turn.move --order zyx
    5 frames, axis order zyx
    worst error on a frame: 0.000° (tolerance 0.010°)
    worst error found between frames: 1.579° (swing limit 0.100°)
    3 swings
    swing: frames 1002 to 1003, 0.949°
    swing: frames 1003 to 1004, 1.579°
    swing: frames 1004 to 1005, 0.125°

To mend a swing, permit more orders, or give the shot more frames there.

| Option | Meaning | Default |
|-|-|-|
| `--out MOVE` | The move file to write | Required |
| `--order ORDER` | Permits xyz, xzy, yxz, yzx, zxy or zyx. Repeat it to permit several | All six |
| `--tolerance DEGREES` | How far off the camera may be on a frame, from 0.002 | 0.01 |
| `--swing DEGREES` | How far it may stray from the intended motion without being flagged | 0.1 |

It exits with 0 if it wrote a move with no swings, 1 if it wrote one with swings, and 2 for an error.

**A shot** is a CSV file with a frame number and a quaternion on each row, in the columns `frame`,
`qw`, `qx`, `qy` and `qz`. Rows may come in any order, and other columns are ignored.

**A move file** is described in legacy/camera_move.py, which has the old writer and reader.

**The intended motion** between two frames is an even turn about one axis, the shorter way round.
The old reader is compared with it at the point where it strays farthest, which a search finds to
within 0.001°, and also at both frames and each eighth of the way.

An hour of film takes about 10 seconds, or up to 30 if the camera whips through nearly half a turn
on every frame. A million frames take 100 seconds and 300 MB.

## How sure it is
**Proved, of any file that the command saves**
- It has the frame number of each row of the shot exactly once, and no others.
- None of its angles jumps by more than half a turn between neighboring frames.
- It names one axis order, which is among those that `--order` gave, if it gave any.
- It passed both of the checks below, against that shot and `--tolerance`. Neither can be skipped.
- It's saved to `--out`, and only after the system has said that this isn't the shot. No other file
  is written.

**Proved, of the report and the exit code**
- Every two neighboring frames get a measurement. The report lists each one that's over `--swing`,
  and no other. What the measurement comes to is only tested.
- The command returns 1 if the save succeeded and a swing is listed, 0 if it succeeded and none is,
  and otherwise 2. That leaves out `--help`, a crash and output that can't be written.

These proofs start from the rows and options that Stet's libraries have parsed, and end at the text
that's handed over to be saved or printed. They don't say that a valid shot is accepted.

**Checked on every run, before anything is saved**
- The old reader finds exactly the planned order, frames and angles in the file's text.
- On every frame, it points the camera within the tolerance of the original.

**Only tested**
- That a valid shot is written, with any options.
- That a measurement is within 0.001° of the worst that the old reader strays. The search rests on
  a bound that's argued in src/peak.stet, and not proved. Separate Python checks the built command
  on tumbles, on steps of any size and beside gimbal lock.
- Parsing the CSV and the options, all the trigonometry (which the tolerance check uses too), the
  Python, and the report's first four lines.
- That the chosen angles are smooth. Of the moves that the planner tries, it picks one with no swings
  if there is one. At gimbal lock it tries only a few of the endless choices, so it can flag a swing
  that another would just have avoided. Within 15° of the pole, a test finds one of those few within
  25% of the best.
- That a crash, a full disk or a second run leaves a whole move file, and that a link to the shot
  is recognized as the shot.
