// The two sides of a corner are drawn as separate curves.
import hobby { Knot, closed_curve, open_curve }

import ./support/helpers { expect_handles }
import ./support/samples { spiral_knots }

test "a corner ends one curve and starts another" {
  var knots = spiral_knots()
  knots[2] = knots[2].corner()
  expect open_curve(knots) == open_curve(spiral_knots()[..3]) + open_curve(spiral_knots()[2..])
}

test "corners in a row are joined by lines" {
  pieces = open_curve([Knot(0, 0), Knot(3, 0).corner(), Knot(3, 3).corner(), Knot(0, 3)])
  expect_handles(pieces, [[1.0, 0.0, 2.0, 0.0], [3.0, 1.0, 3.0, 2.0], [2.0, 3.0, 1.0, 3.0]], 1e-14)
}

test "a loop with a corner is the open curve from that corner and back" {
  (a, b, c) = (Knot(0, 0), Knot(4, 9).corner(), Knot(8, 1))
  open = open_curve([b, c, a, b])
  expect closed_curve([a, b, c]) == [open[2], open[0], open[1]]
}
