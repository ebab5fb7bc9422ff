// Writing a move with --places.
import server/scenarios { CommandResult, read_file, run_command }
import ../angles { Angles, Degrees }
import ../limits { Limits }
import ../main { csv_through, csv_with, expect_lines, reported, run_on, with_tool }
import ../order { Order }
import ../places { Places }
import ../planner
import ../playback { Mismatch }
import ../shot { Shot }

test "the help lists --places" with scenarios {
  with_tool(() => {
    expect run_command("--help").stdout.contains("\n  --places N ")
  })
}

const slow_pan = """
  1001,0.025103923764,0,0,0.999684846845
  1002,0.004747277734,0,0,0.999988731614
  1003,-0.015611335973,0,0,0.999878135669
  """

test "three places are the default" with scenarios {
  options = each("", "--places 3")
  with_tool(() => {
    expect run_on(csv_with(slow_pan), "-o new.move {options}") == reported(3, :xyz)
    expect_lines("1001 0.000 0.000 177.123\n1002 0.000 0.000 179.456\n1003 0.000 0.000 181.789\n")
  })
}

test "with two places, the report describes the rounded file, which passes the check"
    with scenarios {
  with_tool(() => {
    expect run_on(csv_with(slow_pan), "-o new.move --places 2")
      == reported(3, :xyz, on_frames: 0.004, between: 0.004)
    expect_lines("1001 0.00 0.00 177.12\n1002 0.00 0.00 179.46\n1003 0.00 0.00 181.79\n")
    expect run_command("new.move --check")
      == CommandResult { stdout: "3 frames, axis order xyz\n0 jumps, 0 swings\n" }
  })
}

test "with one place, an angle that rounds to zero loses its sign" with scenarios {
  with_tool(() => {
    rows = """
      1,0.999999999657,0,0,-0.000026179939
      2,0.99976202708,0,0,0.021814885035
      3,0.999048982732,0,0,0.043601950678
      """
    expect run_on(csv_with(rows), "-o new.move --places 1")
      == reported(3, :xyz, on_frames: 0.003, between: 0.003)
    expect_lines("1 0.0 0.0 0.0\n2 0.0 0.0 2.5\n3 0.0 0.0 5.0\n")
  })
}

test "whole degrees have no point, and their swings are flagged" with scenarios {
  with_tool(() => {
    rows = """
      3,0.069756473744,0,0,-0.99756405026
      4,0.23824655841,0.168490084666,0.042009296309,-0.955554753951
      5,0.254063810267,0.184307336522,0.04938500198,-0.948179048279
      """
    expect run_on(csv_with(rows), "-o new.move --places 0 --order xyz")
      == reported(3, :xyz, between: 0.877, swings: [(3, 4, 0.877)])
    expect_lines("3 0 0 -172\n4 0 20 -152\n5 0 22 -150\n")
  })
}

test "halves are rounded away from zero" with scenarios {
  with_tool(() => {
    row = "7,0.980777696058,-0.086881634253,-0.015417002034,0.174037377001"
    expect run_on(csv_with(row), "-o new.move --places 2 --order xyz")
      == reported(1, :xyz, on_frames: 0.008)
    expect_lines("7 -10.13 0.00 20.13\n")
  })
}

test "rounding doesn't make a jump of half a turn" with scenarios {
  with_tool(() => {
    // This pans from -90.005° to 89.995°.
    rows = "1,0.707075926,0,0,-0.707137634\n2,0.707137634,0,0,0.707075926"
    expect run_on(csv_with(rows), "-o new.move --places 2 --order xyz").exit_code == 0
    expect_lines("1 0.00 0.00 -90.01\n2 0.00 0.00 89.99\n")
  })
}

test "a pan from -0.5° to 179.5° is half a turn in whole degrees too" with scenarios {
  with_tool(() => {
    rows = "1,0.999990480721,0,0,-0.004363309285\n2,0.004363309285,0,0,0.999990480721\n"
    expect run_on(csv_with(rows), "-o new.move --order xyz --places 0 --tolerance 0.6 --swing 1")
      == reported(2, :xyz, tolerance: 0.6, swing: 1, on_frames: 0.5, between: 0.5)
    expect_lines("1 0 0 -1\n2 0 0 179\n")
  })
}

test "fewer places don't widen the default tolerance" with scenarios {
  with_tool(() => {
    // This pans from 10° to 10.04°.
    rows = "1001,0.996194698092,0,0,0.087155742748\n1002,0.996164214307,0,0,0.087503474980\n"
    refused = run_on(csv_with(rows), "-o new.move --places 1")
    expect refused.exit_code == 2 and refused.stdout == ""
    expect refused.stderr.contains("frame 1002 outside the tolerance")
    expect read_file("new.move") is none
  })
}

test "rounding that takes a frame outside the tolerance writes nothing" with scenarios {
  with_tool(() => {
    stderr = "movewriter: nothing was written, because the old reader shows frame 1002 outside the "
      + "tolerance (give more --places, or a wider --tolerance)\n"
    expect run_on(csv_with(slow_pan), "-o new.move --places 0 --tolerance 0.455")
      == CommandResult { exit_code: 2, stderr }
    expect run_on(csv_with(slow_pan), "-o new.move --places 1").exit_code == 2
    expect read_file("new.move") is none
  })
}

test "a wider tolerance lets rounding through, and a swing that rounding makes is flagged"
    with scenarios {
  with_tool(() => {
    expect run_on(csv_with(slow_pan), "-o new.move --places 0 --tolerance 0.457")
      == reported(3, :xyz, tolerance: 0.457, on_frames: 0.456, between: 0.456, swings: [
        (1001, 1002, 0.456),
        (1002, 1003, 0.456),
      ])
    expect_lines("1001 0 0 177\n1002 0 0 179\n1003 0 0 182\n")
  })
}

// The second frame is 0.19° from the pole.
const near_miss = """
  1,-0.398153751636,-0.565365493269,-0.425171592936,0.584007333549
  2,0.220619116466,-0.672514224946,0.222026359484,0.670638589994
  """

test "a frame stays off the pole if rounding it there would take it outside a wide tolerance"
    with scenarios {
  with_tool(() => {
    expect run_on(csv_with(near_miss), "-o new.move --order xyz --places 1 --tolerance 0.2")
      == reported(2, :xyz, tolerance: 0.2, on_frames: 0.050, between: 0.283, swings: [
        (1, 2, 0.283),
      ])
    expect_lines("1 -91.0 87.3 160.2\n2 -18.6 90.2 124.9\n")
  })
}

test "a shot beside the pole whose usual move fits once rounded gets that move" with scenarios {
  with_tool(() => {
    rows = """
      1,0.012351479545,-0.706381843179,0.012329940937,0.707615789208
      2,0.006175974935,-0.706462543991,0.006165205221,0.707696630991
      3,0.000000000000,-0.706489444944,0.000000000000,0.707723578937
      4,-0.006175974935,-0.706462543991,-0.006165205221,0.707696630991
      5,-0.012351479545,-0.706381843179,-0.012329940937,0.707615789208
      """
    expect run_on(csv_with(rows), "-o new.move --places 1 --tolerance 0.2")
      == reported(5, :xyz, tolerance: 0.2)
    expect_lines("""
      1 0.0 89.9 178.0
      2 0.0 89.9 179.0
      3 0.0 89.9 180.0
      4 0.0 89.9 181.0
      5 0.0 89.9 182.0

      """)
  })
}

type FewerPlaces = Int where 0 <= it <= 2

// Either it's well off the pole, or it's `inside` hundredths of the tolerance short of the farthest
// that can be moved onto it.
data EdgeFrame { first: i16, last: i16, inside: u8, is_well_off: Bool }

fn EdgeFrame.angles(self, tolerance: Degrees) -> Angles {
  edge = tolerance - 0.002 - Degrees.units(tolerance.units * (Int(@inside) % 4) / 100)
  Angles {
    first: Degrees.units(Int(@first) * 41_237),
    middle: 90 - (if @is_well_off { tolerance * 15 } else { edge }),
    last: Degrees.units(Int(@last) * 72_713),
  }
}

// Returns the planner's move once it's rounded, unless that's outside the tolerance.
fn usual_file(shot: Shot, order: Order, places: Places, limits: Limits) -> Text? {
  usual = planner.plan(shot, [order], limits).to_places(places)
  _ = playback.verify(usual.file_text(), usual, shot, limits) catch Mismatch(:out_of_tolerance(_)) {
    return none
  }

  usual.file_text()
}

test "twice the last digit is always tolerance enough, and no move that fits is changed" (
  frames: [EdgeFrame; 5],
  order: Order,
  places: FewerPlaces,
  extra: u8,
) with scenarios {
  enough: Degrees = [Degrees(2), 0.2, 0.02][places]
  with_tool(() => {
    for tolerance in [enough - 0.001, enough, enough + Degrees.units(enough.units * extra / 100)] {
      input = csv_through(frames.map(frame => frame.angles(tolerance)), order)
      options = "--order {order.name} --places {places} --tolerance {tolerance}"
      ran = run_on(input, "-o new.move {options}")
      usual = usual_file(Shot.from_csv(input), order, places, Limits { tolerance })
      expect (ran.exit_code == 2) == (usual is none and tolerance < enough)
      if usual is some(text) { expect read_file("new.move") == text }
    }
  })
}
