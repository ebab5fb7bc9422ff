# Notes

## Open questions about the spec
There are none.

## Rules that must always hold
These are about the file as it's written, after any rounding, and so are the report's figures. They
hold of a repair too, whose shot is what the old reader shows on the input's frames.

1. Every frame number in my shot is in the move file exactly once, and no other is, or else the shot
   is refused. So no cell may hold a line break.
2. On each of those frames, the old reader points the camera where I did, within the tolerance.
3. No stored angle jumps by more than half a turn from one frame to the next.
4. The whole shot uses one axis order, and it's one that I permitted.
5. If the old reader still swings between two frames, I'm told which. That includes any half turn
   that a repair reverses, unless it was a jump or a swing in my file.
6. My move file is never left half written or replaced by a wrong one, and my shot is never changed.
7. Every angle has the number of places that I asked for. With 2, 1 or 0 places, no valid shot is
   refused at a tolerance of at least 0.02, 0.2 or 2.
8. Checking tells me of every jump and swing, and changes no file.
9. Repair never makes my file worse. If it has no jumps and its order is permitted, the result strays
   no more beyond the swing limit in total. If it also has no swings, its order and angles come back
   unchanged.
10. A repair that keeps my file's order keeps its first frame's angles, unless that frame is near
    enough to gimbal lock to be moved onto it, or an angle would otherwise pass 10^9°.

## Other rules

### Reading a shot
- A shot is refused if it has no frames, or repeats a frame number, even with the same orientation.
- A shot is also refused if it isn't UTF-8, or names a column twice, even one that's ignored.
- A line break in a cell is an LF or a CR. It's reported ahead of any other fault in the shot's rows.
  The header is line 1, and blank lines count.
- A frame number is a whole number within 10^14 of zero. Not far beyond that, the old reader's floats
  can't name each eighth of a frame.
- A quaternion may have any length but zero, as it could for the old writer.
- Neighboring frames are those next to each other in the sorted shot, even if numbers are skipped.

### Reading a move file
- Lines end, and are counted, as they are for the old reader. So a file that begins with a byte-order
  mark is taken for CSV.
- A refusal names one line at fault, if any is.
- An angle is judged by the number that the old reader makes of it. So `0.10000000000000001` counts
  as 0.1.

### Choosing a move
- Of the moves that it tries, the command picks the one that reverses the fewest half turns. Next it
  picks the one that strays least beyond the swing limit, added up over the shot, and then the one
  that strays least in all, in whole hundredths of a degree for each step. Then it picks the one whose
  angles spin least: for each step, that's the whole degrees by which its fastest angle outruns the
  camera. If orders still tie, the first that's listed wins.
- A step is judged at its peak where that decides whether it's a swing, and otherwise at each eighth.
  So of two nearly equal moves that both swing, or both don't, it may pick the higher peak.
- An order that spins beside its pole still wins if it strays less than the others over the whole
  shot. Only straying is flagged.
- A frame within the tolerance of gimbal lock (less 0.002° for rounding) may be moved onto it.
- A planned move's first frame has the usual angles, with the middle turn within 90° and the others
  within 180°, unless it's at gimbal lock or rule 10 keeps a file's own. A repair whose first frame
  could be moved onto the pole starts as planned, whether or not that frame is moved.
- When a repair weighs the file's own angles against a planned move, it adds up the sizes that reports
  print. Whichever wins is written in the writer's own layout, with three places and LF.

### Half turns
- If two neighbors are half a turn apart, to within 0.002°, either way round counts as the intended
  motion, unless a file that's being repaired shows which.
- If a CSV shot turns exactly half a turn on each frame, each step is chosen alone. So it may go back
  and forth, as in 0, 180, 0, -180, and that isn't flagged.
- Whether a half turn in a file was a swing, and so may go either way, is judged by this run's
  `--swing`. One that has a direction and gets reversed is listed as a swing even with `--swing 180`.

### Fewer places
- It's the three-place angles that are rounded, so 0.4996 becomes 0.500 and then 1. Zero never has a
  minus sign.
- A move that's planned again to leave room for rounding may be in another order. Only frames that
  have that room are moved onto the pole.
- If rounding takes a frame outside a tolerance that's narrower than rule 7's, the first such frame is
  named. The command doesn't look for another move that would have fitted.
- `--places` is refused with a move file as input even if it's 3, and even with `--check`.

### Reports
- How far off the camera is means the size of the one turn that would put it right.
- A step's deviation is rounded to 0.001° before it's compared with the swing limit. So one that's
  less than 0.001° over the limit may go unflagged.
- `--check` ignores `--order` and `--tolerance`, but their values still have to be valid.
- If a report can't be printed, standard error says so, and a move stays written. The exit code is
  then 1 if the move swings, and otherwise 101. A closed pipe, as with `| head`, gets no message, and
  the code may be 141.
