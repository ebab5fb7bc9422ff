# Notes

## Open questions about the spec
There are none.

## Rules that must always hold
1. Every frame number in my shot is in the move file exactly once, and no other is.
2. On each of those frames, the old reader points the camera where I did, within the tolerance.
3. No stored angle jumps by more than half a turn from one frame to the next.
4. The whole shot uses one axis order, and it's one that I permitted.
5. If the old reader still swings between two frames, I'm told which.
6. My move file is never left half written or replaced by a wrong one, and my shot is never changed.
7. A repaired file keeps rules 1 to 6. Its shot is what the old reader shows on the input's frames.
8. Repair never makes my file worse. If it has no jumps and its order is permitted, the result strays
   no more beyond the swing limit in total. If it also has no swings, its order and angles come back
   unchanged.
9. Checking tells me of every jump and swing, and changes no file.
10. Every angle in the file has the number of places that I asked for. Rules 1 to 6, and the report's
    figures, are about the file as it's written.
11. Without `--places`, every file and report is as it was before that option, and comes as quickly.
    This gives way to rules 12 to 14.
12. Repair never silently reverses a half turn that was neither a jump nor a swing.
13. Every frame in my shot is in the move file, or the shot is refused. So no cell may hold a line break.
14. A repair that keeps my file's order keeps its first frame's angles, unless that frame is near
    enough to gimbal lock to be moved onto it, or an angle would otherwise pass 10^9°.
15. With 2, 1 or 0 places, no valid shot is refused at a tolerance of at least 0.02, 0.2 or 2.

## Other rules
- The tolerance is 0.01° unless `--tolerance` gives another. It's measured as the one turn that takes
  the stored orientation to the original.
- The intended motion between two neighbors is an even turn about one axis, the shorter way round.
- A swing is more than 0.1° from the intended motion, unless `--swing` gives another limit.
- The six orders that use each axis once are permitted, unless `--order` names fewer.
- A move that still swings is written, and the exit code is 1.
- An input that may have been cut short isn't refused, if its last row still has all of its cells.
- If a CSV shot turns exactly half a turn on each frame, each step is chosen alone. So it may go back
  and forth, as in 0, 180, 0, -180, and that isn't flagged.
- An order that spins beside its pole still wins if it strays less than the others over the whole
  shot. Only straying is flagged.
- A shot is refused if it has no frames, or repeats a frame number, even with the same orientation.
- A shot is also refused if it isn't UTF-8, or names a column twice, even one that's ignored.
- A line break in a cell is an LF or a CR. It's reported ahead of any other fault in the shot's rows,
  and blank lines count toward its line number.
- A frame number is a whole number within 10^14 of zero. Not far beyond that, the old reader's floats
  can't name each eighth of a frame.
- A quaternion may have any length but zero, as it could for the old writer.
- Neighboring frames are those next to each other in the sorted shot, even if numbers are skipped.
- If two neighbors are half a turn apart, to within 0.002°, either way round counts as the intended
  motion, unless a file that's being repaired shows which.
- Of the moves that it tries, the command picks the one that reverses the fewest half turns. Next it
  picks the one that strays least beyond the swing limit, added up over the shot, and then the one
  that strays least in all, in whole hundredths of a degree for each step. Then it picks the one whose
  angles spin least: for each step, that's the whole degrees by which its fastest angle outruns the
  camera. If orders still tie, the first that's listed wins.
  A step is judged at its peak where that decides whether it's a swing, and otherwise at each eighth.
  So of two nearly equal moves that both swing, or both don't, it may pick the higher peak.
- A step's deviation is rounded to 0.001° before it's compared with the swing limit. So one that's
  less than 0.001° over the limit may go unflagged.
- If the report can't be printed, the move stays written and standard error says so. The exit code
  is then 1 if the move swings, and otherwise 101. A closed pipe, as with `| head`, gets no message,
  and the code may be 141.
- A frame within the tolerance of gimbal lock (less 0.002° for rounding) may be moved onto it.
- A planned move's first frame has the usual angles, with the middle turn within 90° and the others
  within 180°, unless it's at gimbal lock or rule 14 keeps a file's own. A repair whose first frame
  could be moved onto the pole starts as planned, whether or not that frame is moved.

### Fewer places
- The move is chosen as it is without `--places`. Its three-place angles are then rounded, so 0.4996
  becomes 0.500 and then 1. Zero never has a minus sign.
- A half goes away from zero, unless that would put it more than 180° from the angle that's written
  on the frame before. Rule 3 wins there, so -0.5 and 179.5 become -1 and 179. That only happens on a
  step of exactly 180°.
- `--places` doesn't widen the default tolerance. So most shots need a wider `--tolerance` with
  `--places 1` or `0`, and some do with `2`.
- If rounding takes a frame outside a tolerance that rule 15 covers, the whole move is planned again,
  perhaps in another order. Then only frames with room left to be rounded are moved onto the pole.
- If it takes one outside a narrower tolerance, the command exits with 2 and names the first such
  frame. It doesn't look for another move that would have fitted.
- `--places` is refused with a move file as input, even `--places 3`, and even with `--check`.

### Move files as input
- An input is a move file if its first line is `camera-move 1`. Lines end, and are counted, as they
  are for the old reader. So a file that begins with a byte-order mark is taken for CSV.
- A move file is refused if the old reader refuses it, a frame number is beyond 10^14, or an angle
  isn't a whole number of thousandths within 10^9° of zero. One line at fault is named, if any is.
- An angle in a move file is judged by the number that the old reader makes of it. So
  `0.10000000000000001` counts as 0.1.
- A step is a jump if a stored angle changes by more than 180°. A jump is never also a swing.
- `--check` is refused with `--out` or a CSV shot. It ignores `--order` and `--tolerance`, though
  their values still have to be valid. If its report can't be printed, standard error says so.
- Repair keeps the file's order if that's permitted, and the move planned in it has no swings.
  Otherwise it chooses as for a CSV shot.
- If the file has no jumps and its order is permitted, its own order and angles are written instead,
  unless the planned move strays strictly less beyond the swing limit. The totals add up the sizes
  that reports print. The text is always in the writer's own layout, with three places and LF.
- Whether a half turn in the file was a swing, and so may go either way, is judged by this run's
  `--swing`. One that has a direction and gets reversed is listed as a swing even with `--swing 180`.
- Repair is refused if an angle jumps across skipped frame numbers, and that angle is beyond ±180° at
  either end. Every other jump is taken as an accident.
