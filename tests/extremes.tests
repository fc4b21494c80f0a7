// Draws and measures curves whose numbers come from the whole range of floats.
import hobby { Knot, MeasuredCurve, Node, Piece, Point, closed_curve, open_curve }

import ./support/generated { Sketch, knots_of, share_of }
import ./support/helpers { curve, expect_handles, handles_of, is_near, measured, point }

test "a curve that leaves the range of floats is refused" {
  knots = each(
    [Knot(-1e308, 0), Knot(1e308, 0)],
    [Knot(0, 0), Knot(1.5e308, 1.5e308)],
    [Knot(1.7e308, 0).pinned(1, 0), Knot(1.7e308, 1e308)],
  )

  expect open_curve(knots) fails :overflow
  expect closed_curve(knots) fails :overflow
}

test "sizes and tensions from both ends of the range of floats can be mixed" {
  (tight, tighter) = (each(0.75, F64.max_value()), each(0.75, F64.max_value()))
  knots = [
    Knot(0, 0).with_tension(tight),
    Knot(5e-324, 0).with_tension(tighter),
    Knot(1e307, 1e307).with_tension(tight),
    Knot(0, 5e-324).with_tension(tighter),
  ]

  expect open_curve(knots).size == 3
  expect closed_curve(knots).size == 4
}

test "a tiny stretch beside a huge, tight one gives the same curve from either end" {
  (tiny, huge, tension) = (Knot(-1e-310, 0), Knot(0, 1e307), F64.max_value())
  forward = open_curve([tiny, Knot(0, 0).with_tension(tension), huge])
  backward = open_curve([huge.with_tension(tension), Knot(0, 0), tiny])
  expect is_near(backward[1].start_handle, forward[0].end_handle, 1e-320)
}

test "a huge or tiny path has the same shape as an ordinary one" (sketch: Sketch, is_closed: Bool) {
  knots = knots_of(sketch)
  scale = F64(1).ldexp(each(-1000, 1000))
  scaled = curve(knots.map(knot => Knot { ..knot, point: knot.point * scale }), is_closed)
  var expected = handles_of(curve(knots, is_closed))
  for edit row in expected {
    for edit coordinate in row { coordinate *= scale }
  }

  expect_handles(scaled, expected, 1e-9 * scale)
}

// Any floats at all, from their bits.
type RawKnot { x: u64, y: u64, pin: (u64, u64)?, tension: u64, is_straight: Bool }

test "valid knots within 1e307 of zero are never refused" (raw: List<RawKnot>, is_closed: Bool) {
  var knots = List<Knot>()
  for item in raw {
    var knot = Knot(F64.from_bits(item.x), F64.from_bits(item.y))
    if not (knot.point.x.abs() <= 1e307 and knot.point.y.abs() <= 1e307) { continue }

    tension = F64.from_bits(item.tension)
    if tension.is_finite() and tension >= 0.75 { knot = knot.with_tension(tension) }
    if item.pin is some((x, y)) {
      pin = Point { x: F64.from_bits(x), y: F64.from_bits(y) }
      if pin.is_finite() and pin != Point.zero() { knot = knot.pinned(pin.x, pin.y) }
    }

    knots.push(if item.is_straight { knot.straight() } else { knot })
  }

  expect curve(knots, is_closed).all(p => p.start_handle.is_finite() and p.end_handle.is_finite())
}

// A float, often at one end of the range or the other.
type Number = plain(i8) | huge(i8) | tiny(i8) | bits(u64)

fn Number.value(self) -> F64 {
  match self {
    :plain(count) => F64(count)
    :huge(count) => F64.max_value() * (F64(count) / 8.0).clamp(-1.0, 1.0)
    :tiny(count) => F64(count) * 5e-324
    :bits(bits) => if F64.from_bits(bits).is_finite() { F64.from_bits(bits) } else { 0.0 }
  }
}

type Pair = (Number, Number)

fn point_of(pair: Pair) -> Point { point(pair.0.value(), pair.1.value()) }

// Returns none if it's too long to measure.
fn chain(start: Pair, steps: [[Pair; 3]], is_closed: Bool) -> MeasuredCurve? {
  var pieces = List<Piece>()
  for at, step in steps {
    pieces.push(Piece {
      start: pieces.last()?.end else point_of(start),
      start_handle: point_of(step[0]),
      end_handle: point_of(step[1]),
      end: point_of(if is_closed and at == steps.size - 1 { start } else { step[2] }),
    })
  }

  some(measured(pieces, is_closed)) catch :too_long { none }
}

type Steps = List<[Pair; 3]> where 1 <= it.size <= 3

fn is_finite(pieces: [Piece]) -> Bool {
  pieces.all(p => [p.start, p.start_handle, p.end_handle, p.end].all(at => at.is_finite()))
}

test "no spot or part has a NaN or an infinity" (
  start: Pair,
  steps: Steps,
  is_closed: Bool,
  pick: u8,
  other: Number,
) {
  whole = chain(start, steps, is_closed) else return
  distances = [share_of(pick) * whole.length(), other.value()].sorted_by(distance => distance)
  for distance in distances {
    spot = whole.spot(distance)
    expect spot.point.is_finite() and (spot.direction is none) == (whole.length() == 0.0)
    if spot.direction is some(direction) { expect direction.length().is_near(1.0, 1e-15) }
  }

  part = whole.part(distances[0], distances[1])
  expect is_finite(part) and part[0].start == whole.spot(distances[0]).point
}

test "no part between nodes has a NaN or an infinity" (
  start: Pair,
  steps: Steps,
  is_closed: Bool,
  corner: Pair,
  radius: Number,
) {
  whole = chain(start, steps, is_closed) else return
  (a, b) = (point_of(start), point_of(corner))
  nodes: [Node; 2] = [:box(a.min(b), a.max(b)), :circle(b, radius.value().abs())]
  expect is_finite(whole.between(nodes[each(0, 1)], nodes[each(0, 1)]))
}
