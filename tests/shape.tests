// A curve goes through its points, in the shape that Hobby's method gives. model.tests and
// balance.tests check that shape on generated paths.
import hobby { Knot, closed_curve, open_curve }

import ./support/generated { Sketch, knots_of }
import ./support/helpers { curve, expect_handles, handles_of, point, repeat_piece }
import ./support/samples { quarter, spiral_knots }

expect open_curve([]).is_empty()
expect closed_curve([]).is_empty()
expect open_curve([Knot(2, 5)]) == [repeat_piece(point(2, 5))]
expect closed_curve([Knot(2, 5)]) == [repeat_piece(point(2, 5))]
expect closed_curve([Knot(2, 5).pinned(1, 0)]) == [repeat_piece(point(2, 5))]

test "one piece joins each point to the next" (sketch: Sketch, is_closed: Bool) {
  knots = knots_of(sketch)
  pieces = curve(knots, is_closed)
  expect pieces.size == if is_closed or knots.size < 2 { knots.size } else { knots.size - 1 }
  for at, piece in pieces {
    expect piece.start == knots[at].point and piece.end == knots[(at + 1) % knots.size].point
  }
}

test "an open curve has MetaPost's handles" {
  expect_handles(
    open_curve(spiral_knots()),
    [
      [26.8, -1.8, 51.4, 14.6],
      [67.1, 61.0, 59.8, 84.6],
      [25.4, 94.0, 10.5, 84.5],
      [9.6, 58.8, 18.8, 49.6],
    ],
    0.05,
  )
}

// MetaPost works in fixed point, and prints five places.
test "a closed curve has MetaPost's handles" {
  expect_handles(
    closed_curve(spiral_knots()),
    [
      [5.18756, -26.8353, 60.36073, -18.40036],
      [59.87714, 59.889, 57.33896, 81.64203],
      [22.39987, 98.48387, 4.72404, 84.46368],
      [13.38637, 60.7165, 26.35591, 59.1351],
      [39.19409, 26.95198, -4.10555, 21.23804],
    ],
    1e-4,
  )
}

test "two points are joined by a line" {
  expect_handles(open_curve([Knot(0, 0), Knot(3, 6)]), [[1.0, 2.0, 2.0, 4.0]], 1e-14)
}

test "points in a row give a line, however they're spaced" {
  pieces = open_curve([Knot(0, 1), Knot(3, 1), Knot(303, 1)])
  expect_handles(pieces, [[1.0, 1.0, 2.0, 1.0], [103.0, 1.0, 203.0, 1.0]], 1e-13)
}

test "three points of a circle give its arc" {
  pieces = open_curve([Knot(1, 0), Knot(0, 1), Knot(-1, 0)])
  expect_handles(pieces, [[1.0, quarter, quarter, 1.0], [-quarter, 1.0, -1.0, quarter]], 1e-14)
}

test "four points of a circle give the circle, with or without a pin along it" {
  left = each(Knot(-1, 0), Knot(-1, 0).pinned(0, -1))
  expect_handles(
    closed_curve([Knot(1, 0), Knot(0, 1), left, Knot(0, -1)]),
    [
      [1.0, quarter, quarter, 1.0],
      [-quarter, 1.0, -1.0, quarter],
      [-1.0, -quarter, -quarter, -1.0],
      [quarter, -1.0, 1.0, -quarter],
    ],
    1e-14,
  )
}

test "a loop is the same whichever knot is listed first" (sketch: Sketch, pick: u8) {
  knots = knots_of(sketch)
  if knots.is_empty() { return }
  first = Int(pick) % knots.size
  pieces = closed_curve(knots)
  expected = handles_of(pieces[first..] + pieces[..first])
  expect_handles(closed_curve(knots[first..] + knots[..first]), expected, 1e-9)
}
