// Tries the rules in NOTES.md on generated paths, looking only at the pieces that come back.
import hobby { Knot, Point }

import ./support/generated { Sketch, knots_of }
import ./support/helpers { curve, expect_handles, handles_of }

test "one piece joins each point to the next" (sketch: Sketch, is_closed: Bool) {
  knots = knots_of(sketch)
  pieces = curve(knots, is_closed)
  expect pieces.size == if is_closed or knots.size < 2 { knots.size } else { knots.size - 1 }
  for at, piece in pieces {
    expect piece.start == knots[at].point and piece.end == knots[(at + 1) % knots.size].point
  }
}

test "a loop is the same whichever knot is listed first" (sketch: Sketch, pick: u8) {
  knots = knots_of(sketch)
  if knots.is_empty() { return }
  first = Int(pick) % knots.size
  pieces = hobby.closed_curve(knots)
  expected = handles_of(pieces[first..] + pieces[..first])
  expect_handles(hobby.closed_curve(knots[first..] + knots[..first]), expected, 1e-9)
}

test "a huge or tiny sketch has the same shape" (sketch: Sketch, is_closed: Bool) {
  knots = knots_of(sketch)
  scale = F64(1).ldexp(each(-1000, 1000))
  scaled = curve(knots.map(knot => Knot { ..knot, point: knot.point * scale }), is_closed)
  var expected = handles_of(curve(knots, is_closed))
  for edit row in expected {
    for edit coordinate in row { coordinate *= scale }
  }

  expect_handles(scaled, expected, 1e-9 * scale)
}

// Any floats at all, from their bits.
type RawKnot { x: u64, y: u64, pin: (u64, u64)?, tension: u64, is_straight: Bool }

test "valid knots within 1e307 of zero are never refused" (raw: List<RawKnot>, is_closed: Bool) {
  var knots = List<Knot>()
  for item in raw {
    var knot = Knot(F64.from_bits(item.x), F64.from_bits(item.y))
    if not (knot.point.x.abs() <= 1e307 and knot.point.y.abs() <= 1e307) { continue }

    tension = F64.from_bits(item.tension)
    if tension.is_finite() and tension >= 0.75 { knot = knot.with_tension(tension) }
    if item.pin is some((x, y)) {
      pin = Point { x: F64.from_bits(x), y: F64.from_bits(y) }
      if pin.is_finite() and pin != Point.zero() { knot = knot.pinned(pin.x, pin.y) }
    }

    knots.push(if item.is_straight { knot.straight() } else { knot })
  }

  expect curve(knots, is_closed).all(p => p.start_handle.is_finite() and p.end_handle.is_finite())
}
