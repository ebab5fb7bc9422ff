# Notes

## Open questions about the spec
- **What is "the stated tolerance"?** The spec states none. It's 0.01° unless `--tolerance` gives
  another, and it's measured as the one turn that takes the stored orientation to the original.
- **What is "the intended motion"?** A shot only has orientations at its frames. Between two
  neighbors, the camera is taken to turn at an even speed, about one axis, the shorter way round.
- **How large is a "swing"?** More than 0.1° from the intended motion, unless `--swing` gives another
  limit. That's about five pixels of a 2K picture through a 40° lens.
- **Which axis orders are "permitted"?** The six that use each axis once, unless `--order` names fewer.
- **Should a move that still swings be written?** It is, and the exit code is 1.
- **Should a shot that may have been cut short be refused?** It isn't, if its last row still has all
  of its cells. examples/turn.csv without its last seven bytes is written with its last frame 5° off,
  and no warning. Requiring a final newline would catch that, but would refuse some good files.
- **Which way does a camera go that turns exactly half a turn on each frame?** Each step is chosen
  alone, so it may go back and forth, as in 0, 180, 0, -180, and that isn't flagged.
- **Is a faithful playback worth angles that spin?** It's taken to be. An order that spins beside its
  pole still wins if it strays less than the others over the whole shot, and only straying is flagged.

## Rules that must always hold
1. Every frame number in my shot is in the move file exactly once, and no other is.
2. On each of those frames, the old reader points the camera where I did, within the tolerance.
3. No stored angle jumps by more than half a turn from one frame to the next.
4. The whole shot uses one axis order, and it's one that I permitted.
5. If the old reader still swings between two frames, I'm told which.
6. My move file is never left half written or replaced by a wrong one, and my shot is never changed.

## Other rules
- A shot is refused if it has no frames, or repeats a frame number, even with the same orientation.
- A shot is also refused if it isn't UTF-8, or names a column twice, even one that's ignored.
- A frame number is a whole number within 10^14 of zero. Not far beyond that, the old reader's floats
  can't name each eighth of a frame.
- A quaternion may have any length but zero, as it could for the old writer.
- Neighboring frames are those next to each other in the sorted shot, even if numbers are skipped.
- If two neighbors are half a turn apart, either way round counts as the intended motion.
- Of the moves that it tries, the command picks the one that strays least beyond the swing limit, added
  up over the shot, and then the one that strays least in all, in whole hundredths of a degree for
  each step. Then it picks the one whose angles spin least: for each step, that's the whole degrees
  by which its fastest angle outruns the camera. If orders still tie, the first that's listed wins.
  A step is judged at its peak where that decides whether it's a swing, and otherwise at each eighth.
  So of two nearly equal moves that both swing, or both don't, it may pick the higher peak.
- A step's deviation is rounded to 0.001° before it's compared with the swing limit. So one that's
  less than 0.001° over the limit may go unflagged.
- If the report can't be printed, the move stays written and standard error says so. The exit code
  is then 1 if the move swings, and otherwise 101. A closed pipe, as with `| head`, gets no message,
  and the code may be 141.
- A frame within the tolerance of gimbal lock (less 0.002° for rounding) may be moved onto it.
- The first frame has the usual angles, with the middle turn within 90° and the others within 180°,
  unless it's at gimbal lock.
