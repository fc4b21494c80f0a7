// Directions match on both sides of a point, and follow its pin, however short the handles are.
import hobby { Knot, Point, open_curve }

import ./support/generated { Doublings, ShortStep, Sketch, knots_of }
import ./support/helpers {
  arriving, curve, ends_are_a_repeat, expect_pins_followed, is_near, leaving,
}

fn expect_no_kinks(knots: [Knot], is_closed: Bool, tolerance: F64) {
  pieces = curve(knots, is_closed)
  for at, after in pieces {
    if at == 0 and not is_closed { continue }
    before = pieces[(at - 1).floor_mod(pieces.size)]
    if knots[at].join is :corner or ends_are_a_repeat(before) or ends_are_a_repeat(after) {
      continue
    }

    expect is_near(arriving(before), leaving(after), tolerance)
  }
}

test "directions match on both sides of a knot, except at a corner or a repeat" (
  sketch: Sketch,
  is_closed: Bool,
) {
  expect_no_kinks(knots_of(sketch), is_closed, 1e-11)
}

test "two very tight stretches still meet without a kink" {
  (x, y, tension) = each((100.0, 100.0, 1e17), (500_000.0, 5_000_000.0, 1e9))
  knots = [Knot(x - 1.0, y), Knot(x, y), Knot(x, y + 1.0)]
  pieces = open_curve(knots.map(knot => knot.with_tension(tension)))
  for tangent in [pieces[0].end - pieces[0].end_handle, pieces[1].start_handle - pieces[1].start] {
    expect tangent.x > 0.0 and (tangent.y / tangent.x).is_near(1.0, 0.004)
  }
}

test "no tension makes a kink or loses a pin, at any size or place" (
  sketch: Sketch,
  doublings: [Doublings; 14],
  origin: (i32, i32),
  is_closed: Bool,
) {
  (scale, extra_doublings) = (each(1.0, 1e-290, 1e290), each(0, 950))
  var knots = knots_of(sketch)
  for at in 0..knots.size {
    knots[at].point = (knots[at].point + Point { x: F64(origin.0), y: F64(origin.1) }) * scale
    knots[at].tension = knots[at].tension.ldexp(doublings[at] + extra_doublings)
  }

  expect_no_kinks(knots, is_closed, 0.004)
  expect_pins_followed(knots, is_closed, 0.002)
}

test "however short a piece is, it's a repeat's or it makes no kink and loses no pin" (
  sketch: Sketch,
  steps: [ShortStep?; 14],
  is_closed: Bool,
) {
  (scale, doublings) = (each(1.0, 0.1, 1e-290, 1e290), each(0, 60))
  var knots = knots_of(sketch)
  for at in 0..knots.size {
    knots[at].point *= scale
    knots[at].tension = knots[at].tension.ldexp(doublings)
    if at > 0 and steps[at] is some(step) { knots[at].point = step.after(knots[at - 1].point) }
  }

  expect_no_kinks(knots, is_closed, 0.004)
  expect_pins_followed(knots, is_closed, 0.002)
  for at, piece in curve(knots, is_closed) {
    expect piece.start == knots[at].point and piece.end == knots[(at + 1) % knots.size].point
    expect (piece.start_handle == piece.start) == ends_are_a_repeat(piece)
    expect (piece.end_handle == piece.end) == ends_are_a_repeat(piece)
  }
}
