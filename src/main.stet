// movewriter SHOT --out MOVE
// movewriter FILE --check
//
// Writes a camera move file whose angles don't spin or flip, and reports any swings that remain.
// The shot is a CSV file, or a move file to repair. --check lists a move file's jumps and swings.
import cli
import io
import system
import ./check
import ./fewer_places
import ./limits { Limits, SwingLimit, Tolerance, default_swing_limit, default_tolerance }
import ./move { Move, has_frames_of, is_rounding_of, never_jumps }
import ./move_file { MoveFile }
import ./order { Order }
import ./places { Places, all_places }
import ./planner
import ./playback { Mismatch }
import ./repair
import ./report
import ./shot { Shot }
import ./step { Step, all_smooth, covers }

claim never uses files except [io.is_same_file, io.read, io.save]

// Only --out is ever saved, never with --check, and only once it's known not to be the shot.
claim before io.save(path, _, _) {
  any cli.read<Options>(_, _, _, _, _) returned options {
    not options.check
      and options.out is some(out)
      and identical(path, out.path())
      and io.is_same_file(options.shot.path(), out.path()) returned false
  }
}

// What's saved is a move that keeps every rule, for the options that were given.
claim before io.save(_, contents, _) {
  any cli.read<Options>(_, _, _, _, _) returned options {
    any playback.verify(text, move, shot, limits) returned _ {
      contents == text.bytes
        and limits.tolerance == options.tolerance
        and contents == move.file_text().bytes
        and has_frames_of(move, shot)
        and never_jumps(move)
        and (options.orders.is_empty() or options.orders.has(move.order))
    }
  }
}

// Its shot is the one that was given.
claim before io.save(_, _, _) {
  any cli.read<Options>(_, _, _, _, _) returned options {
    any playback.verify(_, _, shot, _) returned _ { was_read(shot, options) }
  }
}

// The old reader found that move in it, and showed that shot within the tolerance.
claim before io.save(_, contents, _) {
  any playback.verify(_, move, shot, limits) returned _ {
    playback.was_read_back(contents, move)
      and playback.was_within_tolerance(contents, shot, limits.tolerance)
  }
}

// It has three places, unless --places was given. Then the input wasn't read as a move file, and
// what's saved is the planner's move, rounded to that many.
claim before io.save(_, contents, _) {
  any cli.read<Options>(_, _, _, _, _) returned options {
    any playback.verify(_, move, _, _) returned _ {
      contents == move.file_text().bytes and match options.places {
        none => move.places == 3
        some(places) => move.places == places
          and MoveFile.read never called
          and any planner.plan(_, _, _) returned planned { is_rounding_of(move, planned) }
      }
    }
  }
}

// A repair never stops a turn that may have been keyed by hand, or makes a file worse.
claim before io.save(_, contents, _) {
  any cli.read<Options>(_, _, _, _, _) returned options {
    every MoveFile.read(_) returned file {
      any repair.of_file(_, _, _) returned repaired {
        contents == repaired.move.file_text().bytes
          and not repair.has_keyed_turn(file)
          and was_checked(file, repaired.original.steps, options)
          and repair.is_original_of(repaired.original, file)
          and if repair.has_no_jumps(file.keys)
              and (options.orders.is_empty() or options.orders.has(file.order)) {
                repair.is_no_worse(repaired.move, repaired.original, options.swing)
              }
      }
    }
  }
}

// A repair is measured against the file's own direction, on just the steps that were neither jumps
// nor swings.
claim before io.save(_, _, _) {
  any cli.read<Options>(_, _, _, _, _) returned options {
    every MoveFile.read(_) returned file {
      any playback.verify(_, _, shot, _) returned _ {
        any repair.of_file(_, _, _) returned repaired {
          was_checked(file, repaired.original.steps, options)
            and repair.is_original_of(repaired.original, file)
            and identical(shot, repaired.original.shot)
        }
      }
    }
  }
}

// These steps are what checking the file gave, with --swing as the limit.
spec fn was_checked(file: MoveFile, steps: [Step], options: Options) -> Bool {
  covers(steps, file.keys) and any check.of_file(checked, limit) returned found {
    identical(checked, file) and limit == options.swing and found == steps
  }
}

// The shot was parsed from the whole of the file that the command line names.
spec fn was_read(shot: Shot, options: Options) -> Bool {
  any io.read(path, _) returned input {
    identical(path, options.shot.path())
      and (any Shot.from_csv(text) returned parsed {
        text.bytes == input and identical(parsed, shot)
      }
        or any MoveFile.read(given) returned file {
          given == input and identical(file.shot.poses, shot.poses)
        })
  }
}

// Writes a camera move file whose angles don't spin or flip between frames. SHOT is a CSV file with
// the columns frame, qw, qx, qy and qz, or a move file to repair or check. Exits with 1 if the move
// that it wrote still swings, or the one that it checked has a jump or a swing.
data Options {
  shot: cli.File,
  out: cli.File?,  // the move file to write (required without --check)
  check: Bool,  // list a move file's jumps and swings, and write nothing
  orders: List<Order>,  // permit just this axis order, and not all six
  tolerance: Tolerance = default_tolerance,  // how far off the camera may be on a frame
  swing: SwingLimit = default_swing_limit,  // flag more than this between frames
  places: Places?,  // round a CSV shot's angles to N decimal places, and not 3
}
  where check or out is not none, "--out is needed",
    not check or out is none, "--check writes nothing, so it takes no --out",
    not check or places is none, "--check writes nothing, so it takes no --places"

Options is cli.Cli {
  shot as "SHOT",
  out as "-o --out MOVE",
  orders as "--order ORDER",
  tolerance as "--tolerance DEGREES",
  swing as "--swing DEGREES",
  places as "--places N"
}

fn Options.limits(self) -> Limits { Limits { tolerance: @tolerance, swing: @swing } }

fn Options.permitted(self) -> [Order] {
  if @orders.is_empty() { Order.all } else { @orders }
}

// The move was played with --swing as its limit, and the report on it was printed. `has_swings`
// says whether that lists any.
spec fn was_reported(options: Options, has_swings: Bool) -> Bool {
  any playback.verify(_, move, _, given) returned played {
    given.swing == options.swing
      and has_swings == played.steps.any(step => step.verdict is :swing(_))
      and any report.describe(described, measured, limits) returned text {
        described == move
          and measured == played
          and limits.swing == options.swing
          and Console.print(text) called
      }
  }
}

// The file that the command line names was checked, and the report on it was printed. `has_faults`
// says whether that lists a jump or a swing.
spec fn was_check_reported(options: Options, has_faults: Bool) -> Bool {
  any io.read(path, _) returned input {
    any MoveFile.read(given) returned file {
      any report.describe_check(frame_count, order, steps) returned text {
        identical(path, options.shot.path())
          and given == input
          and frame_count == file.keys.size
          and order == file.order
          and was_checked(file, steps, options)
          and has_faults == steps.any(step => step.verdict is not :smooth)
          and Console.print(text) called
      }
    }
  }
}

type Failure { message: Text }

fn Options.refusal(self, reason: Str) -> Failure { Failure { message: "{@shot.text()}: {reason}" } }

fn not_written(reason: Str) -> Text { "nothing was written, because {reason}" }

// Returns true if the move that it wrote has no swings, as do the next three.
fn write_move(options: Options, out: Path) -> Bool {
  claim if succeeds { was_reported(options, not result) }

  if io.is_same_file(options.shot.path(), out) {
    fail Failure { message: "--out would overwrite the shot" }
  }

  input = io.read(options.shot.path())
  if move_file.has_title(input) {
    write_repair(options, out, input)
  } else {
    write_from_csv(options, out, input)
  }
}

// These two take the input, so that its memory is freed before a move is planned.
fn write_from_csv(options: Options, out: Path, take input: List<u8>) -> Bool {
  text = input.utf8() else fail io.error(options.shot.path(), :not_utf8)
  shot = Shot.from_csv(text) catch e { fail options.refusal("{e}") }
  _ = take input
  planned = match options.places {
    none => planner.plan(shot, options.permitted(), options.limits())
    some(places) => fewer_places.plan(shot, options.permitted(), options.limits(), places) catch e {
      fail options.refusal(not_written("{e}"))
    }
  }

  save_and_report(options, out, planned, shot, none)
}

fn write_repair(options: Options, out: Path, take input: List<u8>) -> Bool {
  if options.places is not none {
    fail options.refusal("--places is for CSV shots, and this is a move file")
  }

  file = MoveFile.read(input) catch e { fail options.refusal("{e}") }
  _ = take input
  repaired = repair.of_file(file, options.permitted(), options.limits()) catch e {
    fail options.refusal(not_written("{e}"))
  }

  before = report.describe_before(file.order, repaired.original.steps)
  save_and_report(options, out, repaired.move, repaired.original.shot, before)
}

// The report begins with `first_line`, if there is one.
fn save_and_report(options: Options, out: Path, move: Move, shot: Shot, first_line: Str?) -> Bool {
  proved require has_frames_of(move, shot)
  claim if succeeds { was_reported(options, not result) }

  text = move.file_text()
  played = playback.verify(text, move, shot, options.limits()) catch e {
    may_be_rounding = e is Mismatch(:out_of_tolerance(_)) and move.places < all_places
    advice = if may_be_rounding { " (give more --places, or a wider --tolerance)" } else { "" }
    fail Failure { message: not_written("{e}{advice}") }
  }

  io.save(out, text)
  if first_line is some(line) { Console.print(line) }
  Console.print(report.describe(move, played, options.limits()))
  if is_output_lost() {
    Log.line("movewriter: the move was written, but its report was lost")
  }

  all_smooth(played.steps)
}

// Returns true if the file has no jumps or swings.
fn check_move(options: Options) -> Bool {
  claim if succeeds { was_check_reported(options, not result) }

  input = io.read(options.shot.path())
  if not move_file.has_title(input) {
    fail options.refusal("--check needs a move file, whose first line is \"camera-move 1\"")
  }

  file = MoveFile.read(input) catch e { fail options.refusal("{e}") }
  steps = check.of_file(file, options.swing)
  Console.print(report.describe_check(file.keys.size, file.order, steps))
  if is_output_lost() {
    Log.line("movewriter: the file was checked, but its report was lost")
  }

  all_smooth(steps)
}

// The runtime only mentions lost output if the exit code is 0, so a list of swings could vanish.
fn is_output_lost() -> Bool { Stdout.flush() is :failed(reason) and reason is not :busy }

fn run(options: Options) -> Bool {
  if options.out is some(out) { write_move(options, out.path()) } else { check_move(options) }
}

fn main() -> u8 {
  // Only one input is read and one move verified, so all of the claims are about the same ones.
  claim playback.verify.calls.size <= 1 and io.save.calls.size <= 1
  claim io.read.calls.size <= 1 and MoveFile.read.calls.size <= 1

  // The code is 0 or 1 exactly when a move was saved, or --check got as far as its report. With
  // --help, main doesn't return.
  claim result <= 2
  claim (result != 2) == (io.save returned _ or report.describe_check returned _)

  // Then the report is printed, and the code is 1 exactly when it lists a swing or a jump.
  claim if result != 2 {
    any cli.read<Options>(_, _, _, _, _) returned options {
      if options.check {
        was_check_reported(options, result == 1)
      } else {
        io.save returned _ and was_reported(options, result == 1)
      }
    }
  }

  options = cli.read<Options>("movewriter") catch e { return cli.report(e) }
  is_smooth = run(options) catch e {
    return match e {
      Failure(failure) => io.report(2, "movewriter: {system.unquoted_line(failure.message)}")
      io.Error(reason) => io.report(2, "movewriter: {reason}")
    }
  }

  if is_smooth { 0 } else { 1 }
}
