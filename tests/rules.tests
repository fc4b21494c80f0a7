// Tries the rules in NOTES.md on generated paths, looking only at the pieces that come back.
import hobby { Knot, Piece, Point }

import ./support/generated { Doublings, Sketch, knots_of }
import ./support/helpers {
  curve, ends_are_a_repeat, expect_handles, handles_of, is_near, knots_at, leaving, unit,
}

test "one piece joins each point to the next" (sketch: Sketch, is_closed: Bool) {
  knots = knots_of(sketch)
  pieces = curve(knots, is_closed)
  expect pieces.size == if is_closed or knots.size < 2 { knots.size } else { knots.size - 1 }
  for at, piece in pieces {
    expect piece.start == knots[at].point and piece.end == knots[(at + 1) % knots.size].point
  }
}

test "a marked stretch has the piece that it has between two corners, unless a rule bends it" (
  sketch: Sketch,
  is_closed: Bool,
) {
  knots = knots_of(sketch)
  pieces = curve(knots, is_closed)
  for at, piece in pieces {
    (from, to) = (knots[at], knots[(at + 1) % knots.size])
    if not from.is_straight or from.join is :pinned(_) or to.join is :pinned(_) { continue }

    before = (at - 1).floor_mod(knots.size)
    follows_a_mark = (at > 0 or is_closed) and knots[before].is_straight
    if follows_a_mark and from.join is :smooth and not ends_are_a_repeat(pieces[before]) {
      continue
    }

    expect [piece] == hobby.open_curve([Knot { ..from, is_straight: false }.corner(), to.corner()])
  }
}

test "a path on whole coordinates that doubles straight back turns from x toward y" (
  start: (i32, i32),
  step: (i16, i16),
  times: (u8, u8),
  is_closed: Bool,
) {
  if step == (0, 0) { return }
  first = Point { x: F64(start.0), y: F64(start.1) }
  out = Point { x: F64(step.0), y: F64(step.1) }
  second = first + out * (F64(times.0) + 1.0)
  third = second - out * (F64(times.1) + 1.0)
  pieces = curve([first, second, third].map(point => Knot { point }), is_closed)
  expect unit(out).cross(leaving(pieces[1])) > 0.0
}

// These are the examples in NOTES.md. As floats, the second path's points aren't quite in line. The
// third's are, but the differences between them are rounded.
test "rounding chooses the side when a path only looks as if it doubles straight back" {
  (points, side) = each(
    ([(0.0, 0.0), (3.0, 9.0), (1.0, 3.0)], 1.0),
    ([(0.0, 0.0), (0.3, 0.9), (0.1, 0.3)], -1.0),
    ([(1.0, 3.0), (18.0, 54.0), (1.1, 3.0 * 1.1)], -1.0),
  )

  pieces = hobby.open_curve(knots_at(points))
  expect side * unit(pieces[0].end - pieces[0].start).cross(leaving(pieces[1])) > 0.5
}

test "a pin chooses the side where a path doubles back" {
  (side, size) = (each(-1.0, 1.0), each(1.0, 0.1))
  tip = Knot(3.0 * size, 9.0 * size).pinned(-3.0 * side, side)
  pieces = hobby.open_curve([Knot(0, 0), tip, Knot(size, 3.0 * size)])
  expect side * tip.point.cross(pieces[0].start_handle) < 0.0
}

test "a path that only just misses doubling back turns toward the side that it misses on" {
  (side, miss) = (each(-1.0, 1.0), each(1e-2, 1e-5, 1e-8, 1e-11, 1e-14))
  (heading, is_closed) = (F64(each(0..7)), each(false, true))
  out = Point { x: heading.cos(), y: heading.sin() }
  back = out * 0.3 + out.perpendicular() * (side * miss)
  pieces = curve([Knot(0, 0), Knot { point: out }, Knot { point: back }], is_closed)
  expect side * out.cross(leaving(pieces[1])) > 0.5
}

test "a loop is the same whichever knot is listed first" (sketch: Sketch, pick: u8) {
  knots = knots_of(sketch)
  if knots.is_empty() { return }
  first = Int(pick) % knots.size
  pieces = hobby.closed_curve(knots)
  expected = handles_of(pieces[first..] + pieces[..first])
  expect_handles(hobby.closed_curve(knots[first..] + knots[..first]), expected, 1e-9)
}

test "a huge or tiny sketch has the same shape" (sketch: Sketch, is_closed: Bool) {
  knots = knots_of(sketch)
  scale = F64(1).ldexp(each(-1000, 1000))
  scaled = curve(knots.map(knot => Knot { ..knot, point: knot.point * scale }), is_closed)
  var expected = handles_of(curve(knots, is_closed))
  for edit row in expected {
    for edit coordinate in row { coordinate *= scale }
  }

  expect_handles(scaled, expected, 1e-9 * scale)
}

// The pins miss straight back by any amount, down to none. Multiplying by `turn` rounds nothing.
test "a piece has the same shape whichever way it's turned, at any tension" (
  turn: (i8, i8),
  misses: (i8, i8),
  doublings: Doublings,
) {
  if turn == (0, 0) { return }
  places = each(0, 10, 20, 30, 40)
  pins = [misses.0, misses.1].map(miss => Point { x: -1.0, y: F64(miss).ldexp(-places) })
  (end, tension) = (Point { x: F64(turn.0), y: F64(turn.1) }, F64(1).ldexp(doublings))
  level = pinned_piece(Point { x: 1.0, y: 0.0 }, pins, tension)
  turned = pinned_piece(end, pins.map(pin => pin.rotate(end)), tension)
  expect is_near(turned.start_handle, level.start_handle.rotate(end), 1e-5 * end.length())
  expect is_near(turned.end_handle, level.end_handle.rotate(end), 1e-5 * end.length())
}

fn pinned_piece(end: Point, pins: [Point], tension: F64) -> Piece {
  from = Knot { point: Point.zero(), join: :pinned(pins[0]), tension }
  hobby.open_curve([from, Knot { point: end, join: :pinned(pins[1]) }])[0]
}

// Any floats at all, from their bits.
type RawKnot { x: u64, y: u64, pin: (u64, u64)?, tension: u64, is_straight: Bool }

test "valid knots within 1e307 of zero are never refused" (raw: List<RawKnot>, is_closed: Bool) {
  var knots = List<Knot>()
  for item in raw {
    var knot = Knot(F64.from_bits(item.x), F64.from_bits(item.y))
    if not (knot.point.x.abs() <= 1e307 and knot.point.y.abs() <= 1e307) { continue }

    tension = F64.from_bits(item.tension)
    if tension.is_finite() and tension >= 0.75 { knot = knot.with_tension(tension) }
    if item.pin is some((x, y)) {
      pin = Point { x: F64.from_bits(x), y: F64.from_bits(y) }
      if pin.is_finite() and pin != Point.zero() { knot = knot.pinned(pin.x, pin.y) }
    }

    knots.push(if item.is_straight { knot.straight() } else { knot })
  }

  expect curve(knots, is_closed).all(p => p.start_handle.is_finite() and p.end_handle.is_finite())
}
