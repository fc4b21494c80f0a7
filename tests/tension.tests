// A tension shortens the handles of the stretch that follows its knot.
import hobby { Knot, open_curve }

import ./support/helpers { expect_handles }
import ./support/samples { quarter, spiral_knots }

test "tension shortens a piece's handles in proportion" {
  tension = each(0.75, 2.0, 100.0)
  pieces = open_curve([Knot(1, 0).pinned(0, 1).with_tension(tension), Knot(0, 1)])
  expect_handles(pieces, [[1.0, quarter / tension, quarter / tension, 1.0]], 1e-14)
}

test "a very tight stretch is straight, and its neighbors line up with it" {
  pieces = open_curve([Knot(-1, -1), Knot(0, 0).with_tension(1e9), Knot(5, 0), Knot(6, 1)])
  expect_handles(
    pieces,
    [
      [-1.0, quarter - 1.0, -quarter, 0.0],
      [0.0, 0.0, 5.0, 0.0],
      [5.0 + quarter, 0.0, 6.0, 1.0 - quarter],
    ],
    1e-8,
  )
}

test "the tension on an open curve's last knot has no effect" {
  var knots = spiral_knots()
  knots[4] = knots[4].with_tension(7)
  expect open_curve(knots) == open_curve(spiral_knots())
}
