// Points that differ only by rounding are a repeat, and points that differ by more aren't.
import hobby { Knot, Point, closed_curve, open_curve }
import math { tau }
import random

import ./support/helpers { expect_handles, knots_at, repeat_piece }

// Handles are written here to four decimal places.
const tolerance = 5e-5

test "a loop that ends within rounding of its first point has a repeat there" {
  knots = [
    Knot(400, 300),
    Knot(300, 400),
    Knot(200, 300),
    Knot(300, 200),
    Knot(400.00000000000006, 300),
  ]

  pieces = closed_curve(knots)
  expect pieces.size == 5 and pieces[4] == repeat_piece(knots[4].point, knots[0].point)
  expect_handles(
    [pieces[0], pieces[3]],
    [[400.0, 355.2285, 355.2285, 400.0], [355.2285, 200.0, 400.0, 244.7715]],
    tolerance,
  )
}

test "a thousand circles that are sampled through a full turn and closed are all round" {
  var rng = random.new(1)
  for _ in 0..1000 {
    center = Point { x: rng.float() - 0.5, y: rng.float() - 0.5 } * 1000.0
    first_angle = tau * rng.float()
    knots = List.filled_by(9, at => {
      angle = first_angle + tau * F64(at) / 8.0
      Knot { point: center + Point { x: angle.cos(), y: angle.sin() } * 100.0 }
    })

    for piece in closed_curve(knots) {
      middle = (piece.start + (piece.start_handle + piece.end_handle) * 3.0 + piece.end) / 8.0
      expect (middle - center).length().is_near(100.0, 1e-9)
    }
  }
}

test "0.3 and 0.1 + 0.2 are a repeat, and a pin on one steers only its own side" {
  (second, first_handles) = each(
    (Knot(0.3, 1), [0.1, 0.3333, 0.2, 0.6667]),
    (Knot(0.3, 1).pinned(0, 1), [0.1957, 0.2968, 0.3, 0.6445]),
  )

  third = Knot(F64(0.1) + F64(0.2), 1)
  expect third.point != second.point

  pieces = open_curve([Knot(0, 0), second, third, Knot(0.6, 0)])
  expect pieces.size == 3 and pieces[1] == repeat_piece(second.point, third.point)
  expect_handles([pieces[0], pieces[2]], [first_handles, [0.4, 0.6667, 0.5, 0.3333]], tolerance)
}

test "each pair that's under the limit is a repeat, even if the gaps add up to more" {
  heights = each<List<F64>>([0.0, 0.9e-9], [0.0, 0.6e-9, 1.2e-9])
  copies = heights.map(y => Knot(1000, y))
  pieces = open_curve([Knot(900, 0)] + copies + [Knot(900, 100)])
  expect pieces.size == copies.size + 1
  for at in 1..copies.size {
    expect pieces[at] == repeat_piece(copies[at - 1].point, copies[at].point)
  }

  expect_handles(
    [pieces[0], pieces[copies.size]],
    [[933.3333, 0.0, 966.6667, 0.0], [966.6667, 33.3333, 933.3333, 66.6667]],
    tolerance,
  )
}

test "a pair that's just over the limit isn't a repeat" {
  pieces = open_curve([Knot(900, 0), Knot(1000, 0), Knot(1000, 1.1e-9), Knot(900, 100)])
  expect_handles(
    [pieces[0], pieces[2]],
    [[900.0, -66.6667, 1000.0, -66.6667], [1000.0, 55.2285, 955.2285, 100.0]],
    tolerance,
  )
}

test "nor is a tiny step from the origin, however far away the other points are" {
  pieces = open_curve([Knot(-100, 0), Knot(0, 0), Knot(0, 1e-15), Knot(-100, 100)])
  expect_handles(
    [pieces[0], pieces[2]],
    [[-100.0, -66.6667, 0.0, -66.6667], [0.0, 55.2285, -44.7715, 100.0]],
    tolerance,
  )
}

// The limit here is exactly 1. Were it taken from the second point, it would be under both gaps.
test "the limit is set by the largest coordinate, and a gap has to be less than it" {
  (gap, is_repeat) = each((1.0, false), (F64(1).nextafter(0.0), true))
  (sign, is_upright) = (each(-1.0, 1.0), each(false, true))
  var points = [(sign * 1e12, 0.0), (sign * (1e12 - 0.75), gap)]
  if each(false, true) { points.reverse() }
  knots = knots_at(points.map(((x, y)) => if is_upright { (y, x) } else { (x, y) }))
  expect (open_curve(knots) == [repeat_piece(knots[0].point, knots[1].point)]) == is_repeat
}
