// Points, directions and angles in the plane.
import math { pi }
import vectors { Vec2 }

import ../hobby { is_repeat }
import ./rounding { is_moderate, is_unit, trig_is_accurate }

pub type Point = Vec2<F64>

// A vector of length 1.
pub type Direction = Vec2<F64>

// Returns the distance, along x or y, below which two points are taken to differ only by rounding.
pub fn resolution(a: Point, b: Point) -> F64 {
  claim if a.is_finite() and b.is_finite() {
    identical(result, 1e-12 * max(a.max_abs_component(), b.max_abs_component()))
  }

  1e-12 * larger(larger(a.x.abs(), a.y.abs()), larger(b.x.abs(), b.y.abs()))
}

pub fn coincide(a: Point, b: Point) -> Bool {
  claim result == is_repeat(a, b)

  limit = resolution(a, b)
  ((b.x - a.x).abs() < limit and (b.y - a.y).abs() < limit) or a == b
}

// This is one instruction, where `max` takes several to deal with NaNs. It runs for every knot.
fn larger(a: F64, b: F64) -> F64 {
  if a > b { a } else { b }
}

// Returns the direction of a finite vector that isn't zero, however long or short it is.
pub fn direction_of(vector: Vec2<F64>) -> Direction {
  // It has length 1, and is the vector divided by a positive number.
  claim if is_moderate(vector) {
    is_unit(result, 1e-14)
      and (result.x * length_of(vector) - vector.x).abs() <= 1e-14 * vector.max_abs_component()
      and (result.y * length_of(vector) - vector.y).abs() <= 1e-14 * vector.max_abs_component()
  } by {
    rounding.scales_to_about_one(vector)
    largest = vector.max_abs_component()
    rounding.multiplies_back(vector.x, largest, (vector / largest).length())
    rounding.multiplies_back(vector.y, largest, (vector / largest).length())
  }

  // Dividing first keeps the squares in range, and gives parallel vectors the very same direction.
  scaled = vector / vector.max_abs_component()
  scaled / scaled.length()
}

// Returns the length of a finite vector that isn't zero, even if its square is out of range.
pub fn length_of(vector: Vec2<F64>) -> F64 {
  claim not (result < 0.0)
  claim if is_moderate(vector) {
    0.99 * vector.max_abs_component() <= result <= 1.42 * vector.max_abs_component()
  } by {
    rounding.scales_to_about_one(vector)
  }

  largest = vector.max_abs_component()
  largest * (vector / largest).length()
}

// Returns the angle to turn through, in radians, over -pi and up to pi.
pub fn angle_between(from: Direction, to: Direction) -> F64 {
  claim if trig_is_accurate() and is_unit(from, 1e-14) and is_unit(to, 1e-14) {
    result.abs() <= 3.2
  }

  (sine, cosine) = (from.cross(to), from.dot(to))
  proof rounding.atan2_is_small(Vec2 { x: cosine, y: sine })

  // Left to atan2, the sign of a zero would choose which way a U-turn goes.
  if sine == 0.0 and cosine < 0.0 { pi } else { sine.atan2(cosine) }
}

pub fn turned(direction: Direction, angle: F64) -> Direction {
  claim if trig_is_accurate() and is_unit(direction, 1e-14) and angle.abs() <= 1e6 {
    is_unit(result, 1e-12)
  }

  cos_sin = Vec2 { x: angle.cos(), y: angle.sin() }
  proof rounding.turns_evenly(direction, cos_sin)
  direction.rotate(cos_sin)
}
