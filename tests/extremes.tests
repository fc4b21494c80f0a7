// Measures curves whose numbers come from the whole range of floats.
import hobby { MeasuredCurve, Node, Piece, Point }

import ./support/generated { share_of }
import ./support/helpers { measured, point }

// A float, often at one end of the range or the other.
type Number = plain(i8) | huge(i8) | tiny(i8) | bits(u64)

fn Number.value(self) -> F64 {
  match self {
    :plain(count) => F64(count)
    :huge(count) => F64.max_value() * (F64(count) / 8.0).clamp(-1.0, 1.0)
    :tiny(count) => F64(count) * 5e-324
    :bits(bits) => if F64.from_bits(bits).is_finite() { F64.from_bits(bits) } else { 0.0 }
  }
}

type Pair = (Number, Number)

fn point_of(pair: Pair) -> Point { point(pair.0.value(), pair.1.value()) }

// Returns none if it's too long to measure.
fn chain(start: Pair, steps: [[Pair; 3]], is_closed: Bool) -> MeasuredCurve? {
  var pieces = List<Piece>()
  for at, step in steps {
    pieces.push(Piece {
      start: pieces.last()?.end else point_of(start),
      start_handle: point_of(step[0]),
      end_handle: point_of(step[1]),
      end: point_of(if is_closed and at == steps.size - 1 { start } else { step[2] }),
    })
  }

  some(measured(pieces, is_closed)) catch :too_long { none }
}

type Steps = List<[Pair; 3]> where 1 <= it.size <= 3

fn is_finite(pieces: [Piece]) -> Bool {
  pieces.all(p => [p.start, p.start_handle, p.end_handle, p.end].all(at => at.is_finite()))
}

test "no spot or part has a NaN or an infinity" (
  start: Pair,
  steps: Steps,
  is_closed: Bool,
  pick: u8,
  other: Number,
) {
  whole = chain(start, steps, is_closed) else return
  distances = [share_of(pick) * whole.length(), other.value()].sorted_by(distance => distance)
  for distance in distances {
    spot = whole.spot(distance)
    expect spot.point.is_finite() and (spot.direction is none) == (whole.length() == 0.0)
    if spot.direction is some(direction) { expect direction.length().is_near(1.0, 1e-15) }
  }

  part = whole.part(distances[0], distances[1])
  expect is_finite(part) and part[0].start == whole.spot(distances[0]).point
}

test "nor does a part between nodes" (
  start: Pair,
  steps: Steps,
  is_closed: Bool,
  corner: Pair,
  radius: Number,
) {
  whole = chain(start, steps, is_closed) else return
  (a, b) = (point_of(start), point_of(corner))
  nodes: [Node; 2] = [:box(a.min(b), a.max(b)), :circle(b, radius.value().abs())]
  expect is_finite(whole.between(nodes[each(0, 1)], nodes[each(0, 1)]))
}
