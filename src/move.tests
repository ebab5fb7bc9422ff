import ./angles { Degrees }
import ./samples { shot_of, xyz }

test "a move's file lists x, y and z, and counts on past half a turn" {
  still = Shot.from_csv("frame,qw,qx,qy,qz\n-1,1,0,0,0\n0,1,0,0,0\n5,1,0,0,0\n")
  chosen = [
    Angles { first: 170, middle: -0.001, last: -100 },
    Angles { first: -170, middle: 0, last: 100 },
    Angles { first: 0.5, middle: 12.345, last: 0 },
  ]

  expect Move.new(still, :zxy, chosen).file_text() == """
    camera-move 1
    order zxy
    -1 -0.001 -100.000 170.000
    0 0.000 -260.000 190.000
    5 12.345 -360.000 360.500

    """
}

// Returns what's written for a move whose angle about one axis takes these values in turn.
fn column_written(values: [Degrees], places: Places, axis: Size = 0) -> Text {
  still = shot_of(values.map(_ => xyz(0.0, 0.0, 0.0)))
  chosen = values.map(value => {
    var columns = [Degrees(0); 3]
    columns[axis] = value
    Angles.from_columns(columns, :xyz)
  })

  lines = Move.new(still, :xyz, chosen).to_places(places).file_text().lines()
  lines[2..].map(line => line.words().list()[1 + axis]).join(" ")
}

test "an angle is written with just the places asked for, and halves go away from zero" {
  values: List<Degrees> = [-10.125, 20.125, 20.124, -2.5, 0.5, 0.05, 7, 99.995]
  axis = each(0..3)
  expect column_written(values, 3, axis) == "-10.125 20.125 20.124 -2.500 0.500 0.050 7.000 99.995"
  expect column_written(values, 2, axis) == "-10.13 20.13 20.12 -2.50 0.50 0.05 7.00 100.00"
  expect column_written(values, 1, axis) == "-10.1 20.1 20.1 -2.5 0.5 0.1 7.0 100.0"
  expect column_written(values, 0, axis) == "-10 20 20 -3 1 0 7 100"
}

test "zero has no minus sign, but an angle just below it does" {
  expect column_written([-0.004, -0.005], 2) == "0.00 -0.01"
  expect column_written([-0.049, -0.05], 1) == "0.0 -0.1"
  expect column_written([-0.499, -0.5], 0) == "0 -1"
}

test "a half goes toward zero only where it would otherwise jump" {
  axis = each(0..3)
  expect column_written([-0.5, 179.5, 178.5], 0, axis) == "-1 179 179"
  expect column_written([90.05, -89.95, 90.05], 1, axis) == "90.1 -89.9 90.1"
  expect column_written([-90.005, 89.995, 269.995], 2, axis) == "-90.01 89.99 269.99"
  expect column_written([0.5, 180.5, 0.5], 0, axis) == "1 181 1"
  expect column_written([-0.499, 179.5], 0, axis) == "0 180"
}
