// Which points are a repeat, and how a curve is drawn through one. Measuring at a repeat is in
// lengths.tests, spots.tests and parts.tests.
import hobby { Knot, Point, closed_curve, open_curve }
import math { tau }
import random

import ./support/generated { ShortStep, Sketch, knots_of }
import ./support/helpers { expect_handles, is_repeat, knots_at, point, repeat_piece }
import ./support/samples { quarter, spiral_knots }

// Handles are written here to four decimal places.
const tolerance = 5e-5

expect open_curve([Knot(2, 5), Knot(2, 5), Knot(2, 5)])
  == [repeat_piece(point(2, 5)), repeat_piece(point(2, 5))]

test "a repeated point gets a piece of its own, and acts as a corner" {
  knots = spiral_knots()
  (before, after) = (knots[..3], knots[2..])
  expect open_curve(before + after)
    == open_curve(before) + [repeat_piece(point(40, 90))] + open_curve(after)
}

test "a repeat with two pins is a corner with chosen directions" {
  pieces = open_curve([Knot(1, 0), Knot(0, 1).pinned(-1, 0), Knot(0, 1).pinned(0, 1), Knot(1, 2)])
  expect_handles(
    pieces,
    [[1.0, quarter, quarter, 1.0], [0.0, 1.0, 0.0, 1.0], [0.0, 1.0 + quarter, 1.0 - quarter, 2.0]],
    1e-14,
  )
}

test "a pin on the outer copy of a repeated end point does nothing" {
  rest = [Knot(0, 0), Knot(3, 0)]
  expect open_curve([Knot(0, 0).pinned(0, 1)] + rest)
    == [repeat_piece(point(0, 0))] + open_curve(rest)
  expect open_curve(rest + [Knot(3, 0).pinned(0, 1)])
    == open_curve(rest) + [repeat_piece(point(3, 0))]

  pieces = open_curve([Knot(0, 0).pinned(0, 1), Knot(0, 0), Knot(100, 0)])
  expect_handles(pieces[1..], [[33.3333, 0.0, 66.6667, 0.0]], 5e-5)
}

test "a loop whose last point is its first has a repeat there" {
  knots = spiral_knots() + [Knot(0, 0)]
  expect closed_curve(knots) == open_curve(knots) + [repeat_piece(point(0, 0))]
}

test "a loop that ends within rounding of its first point has a repeat there" {
  knots = [
    Knot(400, 300),
    Knot(300, 400),
    Knot(200, 300),
    Knot(300, 200),
    Knot(400.00000000000006, 300),
  ]

  pieces = closed_curve(knots)
  expect pieces.size == 5 and pieces[4] == repeat_piece(knots[4].point, knots[0].point)
  expect_handles(
    [pieces[0], pieces[3]],
    [[400.0, 355.2285, 355.2285, 400.0], [355.2285, 200.0, 400.0, 244.7715]],
    tolerance,
  )
}

test "a thousand circles that are sampled through a full turn and closed are all round" {
  var rng = random.new(1)
  for _ in 0..1000 {
    center = Point { x: rng.float() - 0.5, y: rng.float() - 0.5 } * 1000.0
    first_angle = tau * rng.float()
    knots = List.filled_by(9, at => {
      angle = first_angle + tau * F64(at) / 8.0
      Knot { point: center + Point { x: angle.cos(), y: angle.sin() } * 100.0 }
    })

    for piece in closed_curve(knots) {
      middle = (piece.start + (piece.start_handle + piece.end_handle) * 3.0 + piece.end) / 8.0
      expect (middle - center).length().is_near(100.0, 1e-9)
    }
  }
}

test "0.3 and 0.1 + 0.2 are a repeat, and a pin on one steers only its own side" {
  (second, first_handles) = each(
    (Knot(0.3, 1), [0.1, 0.3333, 0.2, 0.6667]),
    (Knot(0.3, 1).pinned(0, 1), [0.1957, 0.2968, 0.3, 0.6445]),
  )

  third = Knot(F64(0.1) + F64(0.2), 1)
  expect third.point != second.point

  pieces = open_curve([Knot(0, 0), second, third, Knot(0.6, 0)])
  expect pieces.size == 3 and pieces[1] == repeat_piece(second.point, third.point)
  expect_handles([pieces[0], pieces[2]], [first_handles, [0.4, 0.6667, 0.5, 0.3333]], tolerance)
}

test "each pair that's under the limit is a repeat, even if the gaps add up to more" {
  heights = each<List<F64>>([0.0, 0.9e-9], [0.0, 0.6e-9, 1.2e-9])
  copies = heights.map(y => Knot(1000, y))
  pieces = open_curve([Knot(900, 0)] + copies + [Knot(900, 100)])
  expect pieces.size == copies.size + 1
  for at in 1..copies.size {
    expect pieces[at] == repeat_piece(copies[at - 1].point, copies[at].point)
  }

  expect_handles(
    [pieces[0], pieces[copies.size]],
    [[933.3333, 0.0, 966.6667, 0.0], [966.6667, 33.3333, 933.3333, 66.6667]],
    tolerance,
  )
}

test "points that are one float apart are a repeat" {
  next = F64(1).nextafter(2.0)
  pieces = open_curve([Knot(0, -1), Knot(1, 0), Knot(next, 0), Knot(2, -1)])
  expect pieces[..1] == open_curve([Knot(0, -1), Knot(1, 0)])
  expect pieces[2..] == open_curve([Knot(next, 0), Knot(2, -1)])
}

test "points that are one float apart at the origin aren't a repeat" {
  pieces = open_curve([Knot(-1, -1), Knot(0, 0), Knot(5e-324, 0), Knot(1, -1)])

  // So short a stretch is stiff, so the curve is level there, where a corner would give two lines.
  expect pieces[0].end_handle.y.is_near(0.0, 1e-14) and pieces[0].end_handle.x < -0.5
  expect pieces[2].start_handle.y.is_near(0.0, 1e-14) and pieces[2].start_handle.x > 0.5
}

test "a pair that's just over the limit isn't a repeat" {
  pieces = open_curve([Knot(900, 0), Knot(1000, 0), Knot(1000, 1.1e-9), Knot(900, 100)])
  expect_handles(
    [pieces[0], pieces[2]],
    [[900.0, -66.6667, 1000.0, -66.6667], [1000.0, 55.2285, 955.2285, 100.0]],
    tolerance,
  )
}

test "a tiny step from the origin isn't a repeat, however far away the other points are" {
  pieces = open_curve([Knot(-100, 0), Knot(0, 0), Knot(0, 1e-15), Knot(-100, 100)])
  expect_handles(
    [pieces[0], pieces[2]],
    [[-100.0, -66.6667, 0.0, -66.6667], [0.0, 55.2285, -44.7715, 100.0]],
    tolerance,
  )
}

// The limit here is exactly 1. Were it taken from the second point, it would be under both gaps.
test "a repeat's limit is set by the largest coordinate, and a gap has to be less than it" {
  (gap, is_repeat) = each((1.0, false), (F64(1).nextafter(0.0), true))
  (sign, is_upright) = (each(-1.0, 1.0), each(false, true))
  var points = [(sign * 1e12, 0.0), (sign * (1e12 - 0.75), gap)]
  if each(false, true) { points.reverse() }
  knots = knots_at(points.map(((x, y)) => if is_upright { (y, x) } else { (x, y) }))
  expect (open_curve(knots) == [repeat_piece(knots[0].point, knots[1].point)]) == is_repeat
}

test "the two sides of a repeat are separate curves, whether or not its points are equal" (
  left: Sketch,
  right: Sketch,
  step: ShortStep,
) {
  before = knots_of(left)
  var after = knots_of(right)
  if before.size < 2 or after.size < 2 { return }
  start = before[before.size - 1].point
  end = step.after(start)
  if not is_repeat(start, end) { return }
  after[0].point = end

  dot = repeat_piece(start, end)
  expect open_curve(before + after) == open_curve(before) + [dot] + open_curve(after)

  // Here the repeat is where the loop closes.
  expect closed_curve(after + before) == open_curve(after + before) + [dot]
}
