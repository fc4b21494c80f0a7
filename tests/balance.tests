// Measures the bending in the pieces that come back, on paths that are too long or too uneven for
// the dense model.
import hobby { Knot, Piece, Point }
import math { tau }
import random

import ./support/helpers { curve }

// Each step has any direction, a length from 0.001 to 1000, and a tension from 0.75 to 48.
fn wander(seed: u64, size: Size) -> List<Knot> {
  var rng = random.new(seed), point = Point.zero(), knots = List<Knot>()
  for _ in 0..size {
    knots.push(Knot { point, tension: 0.75 * (6.0 * rng.float()).exp2() })
    (heading, length) = (tau * rng.float(), F64(10).pow(6.0 * rng.float() - 3.0))
    point += Point { x: heading.cos(), y: heading.sin() } * length
  }

  knots
}

fn angle(from: Point, to: Point) -> F64 { from.cross(to).atan2(from.dot(to)) }

fn chord(piece: Piece) -> Point { piece.end - piece.start }

// The angles between the curve and the chords before and after a knot, which Hobby calls phi and
// theta.
type Angles { before: F64, after: F64 }

// A loose stretch can take an angle past half a turn, and handles don't show whole turns, so this
// returns each reading that they allow.
fn readings(before: Piece, after: Piece) -> List<Angles> {
  turn = angle(chord(before), chord(after))
  theta = angle(chord(after), after.start_handle - after.start)
  [theta, theta - tau, theta + tau].map(out => Angles { before: -turn - out, after: out })
}

// How much a piece's mock curvature depends on its angles.
fn stiffness(piece: Piece, tension: F64) -> F64 { tension * tension / chord(piece).length() }

fn curvature(piece: Piece, tension: F64, near: F64, far: F64) -> F64 {
  stiffness(piece, tension) * (2.0 * (near + far) / tension - 6.0 * near)
}

// Whether the curve is balanced between the second and third of four pieces.
fn is_balanced(pieces: [Piece; 4], tension_in: F64, tension_out: F64) -> Bool {
  tolerance = 1e-5 * (stiffness(pieces[1], tension_in) + stiffness(pieces[2], tension_out))
  for previous in readings(pieces[0], pieces[1]) {
    for here in readings(pieces[1], pieces[2]) {
      for next in readings(pieces[2], pieces[3]) {
        arriving = curvature(pieces[1], tension_in, here.before, previous.after)
        leaving = curvature(pieces[2], tension_out, here.after, next.before)
        if arriving.is_near(leaving, tolerance) { return true }
      }
    }
  }

  false
}

test "the bending is balanced all along a long, uneven path" (seed: u64, is_closed: Bool) {
  size = 500
  knots = wander(seed, size)
  pieces = curve(knots, is_closed)
  for at in 0..(if is_closed { size } else { size - 4 }) {
    (second, third) = ((at + 1) % size, (at + 2) % size)
    around = [pieces[at], pieces[second], pieces[third], pieces[(at + 3) % size]]
    expect is_balanced(around, knots[second].tension, knots[third].tension)
  }
}

// A stretch here has a length of 4 to the power of `size`, and a tension of 2 to the power of
// `tightness`, so that stiffnesses can be compared by their exponents, where nothing overflows.
type Exponents { size: Int, tightness: Int }

fn Exponents.length(self) -> F64 { F64(1).ldexp(2 * @size) }
fn Exponents.tension(self) -> F64 { F64(1).ldexp(@tightness) }

// How many times harder it is to bend `after` than `before`, when their far ends are free.
fn stiffness_ratio(after: Exponents, before: Exponents) -> F64 {
  exponent = 2 * ((after.tightness - after.size) - (before.tightness - before.size))
  ((3.0 - 2.0 / after.tension()) / (3.0 - 2.0 / before.tension())).ldexp(exponent)
}

test "two stretches share a turn by their stiffness, across the whole range of floats" {
  stretches = [-537, -520, -515, -510, -250, 0, 250, 500, 505, 509].flat_map(size => {
    [0, 1, 5, 250, 500, 750, 1015, 1020, 1023].map(tightness => Exponents { size, tightness })
  })

  for before in stretches {
    for after in stretches {
      // The direction is read from the longer piece, which needs enough digits to show it.
      if max(before.size, after.size) < -250 { continue }
      pieces = hobby.open_curve([
        Knot(-before.length(), 0).with_tension(before.tension()),
        Knot(0, 0).with_tension(after.tension()),
        Knot(0, after.length()),
      ])

      tangent = if before.size > after.size {
        -pieces[0].end_handle
      } else {
        pieces[1].start_handle
      }

      expected = tau / 4.0 / (1.0 + 1.0 / stiffness_ratio(after, before))
      expect tangent.y.atan2(tangent.x).is_near(expected, 1e-12)
    }
  }
}
