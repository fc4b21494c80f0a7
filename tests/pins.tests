// The curve goes the way that it's pinned. The hardest cases for that are in kinks.tests.
import hobby { Knot, Point, open_curve }

import ./support/generated { Sketch, knots_of }
import ./support/helpers { expect_handles, expect_pins_followed, handles_of, is_near }
import ./support/samples { quarter, spiral_knots }

test "a pin at either end or at both bends a single piece" {
  (from, to) = (Knot(1, 0), Knot(0, 1))
  (up, left) = (from.pinned(0, 5), to.pinned(-0.1, 0))
  knots = each([up, to], [from, left], [up, left])
  expect_handles(open_curve(knots), [[1.0, quarter, quarter, 1.0]], 1e-14)
}

test "a level pin gives handles that are exactly level" {
  var knots = spiral_knots()
  knots[2] = knots[2].pinned(-1, 0)
  pieces = open_curve(knots)
  expect pieces[1].end_handle.y == 90.0 and pieces[1].end_handle.x > 40.0
  expect pieces[2].start_handle.y == 90.0 and pieces[2].start_handle.x < 40.0
}

test "pinning the curve's own direction changes nothing, within half a turn of its stretches" {
  var knots = spiral_knots()
  free = open_curve(knots)
  at = each(0..4)
  direction = free[at].start_handle - free[at].start
  knots[at] = knots[at].pinned(direction.x, direction.y)
  expect_handles(open_curve(knots), handles_of(free), 1e-12)
}

test "pinning the curve's own direction redraws it, if that's over half a turn from its stretch" {
  var knots = [Knot(80, 60), Knot(70, 60), Knot(90, 90), Knot(20, 10)]
  free = open_curve(knots)
  expect_handles(free[2..], [[382.3219, 398.7846, -247.2482, -320.7241]], 5e-5)

  whole = hobby.measure_open(free)
  direction = whole.spot(whole.length()).direction else panic("the end has no direction")
  expect is_near(direction, Point { x: 0.6285, y: 0.7778 }, 5e-5)

  knots[3] = knots[3].pinned(direction.x, direction.y)
  expect_handles(open_curve(knots)[2..], [[55.959, 449.3419, -247.2482, -320.7241]], 5e-5)
}

test "the curve goes the way that it's pinned" (sketch: Sketch, is_closed: Bool) {
  expect_pins_followed(knots_of(sketch), is_closed, 1e-11)
}
