test "a move's file lists x, y and z, and counts on past half a turn" {
  still = Shot.from_csv("frame,qw,qx,qy,qz\n-1,1,0,0,0\n0,1,0,0,0\n5,1,0,0,0\n")
  chosen = [
    Angles { first: 170, middle: -0.001, last: -100 },
    Angles { first: -170, middle: 0, last: 100 },
    Angles { first: 0.5, middle: 12.345, last: 0 },
  ]

  expect Move.new(still, :zxy, chosen).file_text() == """
    camera-move 1
    order zxy
    -1 -0.001 -100.000 170.000
    0 0.000 -260.000 190.000
    5 12.345 -360.000 360.500

    """
}
