// Where a path or a pin turns straight back, or nearly does.
import hobby { Knot, Piece, Point, closed_curve, open_curve }

import ./support/generated { Doublings }
import ./support/helpers { curve, expect_handles, is_near, knots_at, leaving, unit }

test "a closed path of two points is a round loop, and not a figure of eight" {
  pieces = closed_curve([Knot(3, 0), Knot(-3, 0)])
  expect_handles(pieces, [[3.0, 4.0, -3.0, 4.0], [-3.0, -4.0, 3.0, -4.0]], 1e-14)
}

test "a path on whole coordinates that doubles straight back turns from x toward y" (
  start: (i32, i32),
  step: (i16, i16),
  times: (u8, u8),
  is_closed: Bool,
) {
  if step == (0, 0) { return }
  first = Point { x: F64(start.0), y: F64(start.1) }
  out = Point { x: F64(step.0), y: F64(step.1) }
  second = first + out * (F64(times.0) + 1.0)
  third = second - out * (F64(times.1) + 1.0)
  pieces = curve([first, second, third].map(point => Knot { point }), is_closed)
  expect unit(out).cross(leaving(pieces[1])) > 0.0
}

// As floats, the second path's points aren't quite in line. The third's are, but the differences
// between them are rounded.
test "rounding chooses the side when a path only looks as if it doubles straight back" {
  (points, side) = each(
    ([(0.0, 0.0), (3.0, 9.0), (1.0, 3.0)], 1.0),
    ([(0.0, 0.0), (0.3, 0.9), (0.1, 0.3)], -1.0),
    ([(1.0, 3.0), (18.0, 54.0), (1.1, 3.0 * 1.1)], -1.0),
  )

  pieces = open_curve(knots_at(points))
  expect side * unit(pieces[0].end - pieces[0].start).cross(leaving(pieces[1])) > 0.5
}

test "a pin chooses the side where a path doubles back" {
  (side, size) = (each(-1.0, 1.0), each(1.0, 0.1))
  tip = Knot(3.0 * size, 9.0 * size).pinned(-3.0 * side, side)
  pieces = open_curve([Knot(0, 0), tip, Knot(size, 3.0 * size)])
  expect side * tip.point.cross(pieces[0].start_handle) < 0.0
}

test "a path that only just misses doubling back turns toward the side that it misses on" {
  (side, miss) = (each(-1.0, 1.0), each(1e-2, 1e-5, 1e-8, 1e-11, 1e-14))
  (heading, is_closed) = (F64(each(0..7)), each(false, true))
  out = Point { x: heading.cos(), y: heading.sin() }
  back = out * 0.3 + out.perpendicular() * (side * miss)
  pieces = curve([Knot(0, 0), Knot { point: out }, Knot { point: back }], is_closed)
  expect side * out.cross(leaving(pieces[1])) > 0.5
}

test "handles stop at four chords when both pins point backward" {
  pieces = open_curve([Knot(0, 0).pinned(-1, 0), Knot(1, 0).pinned(-1, 0)])
  expect_handles(pieces, [[-4.0, 0.0, 5.0, 0.0]], 0.0)
}

test "handles that point backward on a slant stop at four chords, however tight the stretch" {
  pieces = open_curve([Knot(0, 0).pinned(-1, -1).with_tension(1e16), Knot(1, 1).pinned(-1, -1)])
  expect_handles(pieces, [[-4.0, -4.0, 5.0, 5.0]], 1e-14)
}

// The pins miss straight back by any amount, down to none. Multiplying by `turn` rounds nothing.
test "a piece has the same shape whichever way it's turned, at any tension" (
  turn: (i8, i8),
  misses: (i8, i8),
  doublings: Doublings,
) {
  if turn == (0, 0) { return }
  places = each(0, 10, 20, 30, 40)
  pins = [misses.0, misses.1].map(miss => Point { x: -1.0, y: F64(miss).ldexp(-places) })
  (end, tension) = (Point { x: F64(turn.0), y: F64(turn.1) }, F64(1).ldexp(doublings))
  level = pinned_piece(Point { x: 1.0, y: 0.0 }, pins, tension)
  turned = pinned_piece(end, pins.map(pin => pin.rotate(end)), tension)
  expect is_near(turned.start_handle, level.start_handle.rotate(end), 1e-5 * end.length())
  expect is_near(turned.end_handle, level.end_handle.rotate(end), 1e-5 * end.length())
}

fn pinned_piece(end: Point, pins: [Point], tension: F64) -> Piece {
  from = Knot { point: Point.zero(), join: :pinned(pins[0]), tension }
  open_curve([from, Knot { point: end, join: :pinned(pins[1]) }])[0]
}
