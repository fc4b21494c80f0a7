import ./helpers { expect_handles, knots_at }

// The five points that the MetaPost manual uses to introduce curves.
fn manual_knots() -> List<Knot> {
  knots_at([(0.0, 0.0), (60.0, 40.0), (40.0, 90.0), (10.0, 70.0), (30.0, 50.0)])
}

// Hobby's handle length for a quarter of the unit circle.
const quarter = 4.0 * (F64(2).sqrt() - 1.0) / 3.0

test "an open curve has MetaPost's handles" {
  expect_handles(
    open_curve(manual_knots()),
    [
      [26.8, -1.8, 51.4, 14.6],
      [67.1, 61.0, 59.8, 84.6],
      [25.4, 94.0, 10.5, 84.5],
      [9.6, 58.8, 18.8, 49.6],
    ],
    0.05,
  )
}

test "two points are joined by a line" {
  expect_handles(open_curve([Knot(0, 0), Knot(3, 6)]), [[1.0, 2.0, 2.0, 4.0]], 1e-14)
}

test "points in a row give a line, however they're spaced" {
  pieces = open_curve([Knot(0, 1), Knot(3, 1), Knot(303, 1)])
  expect_handles(pieces, [[1.0, 1.0, 2.0, 1.0], [103.0, 1.0, 203.0, 1.0]], 1e-13)
}

test "three points of a circle give its arc" {
  pieces = open_curve([Knot(1, 0), Knot(0, 1), Knot(-1, 0)])
  expect_handles(pieces, [[1.0, quarter, quarter, 1.0], [-quarter, 1.0, -1.0, quarter]], 1e-14)
}

expect open_curve([]).is_empty()
