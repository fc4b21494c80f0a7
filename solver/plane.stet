// Points, directions and angles in the plane.
import math { pi }
import vectors { Vec2 }

pub type Point = Vec2<F64>

// A vector of length 1.
pub type Direction = Vec2<F64>

// Returns the direction of a finite vector that isn't zero, however long or short it is.
pub fn direction_of(vector: Vec2<F64>) -> Direction {
  // Dividing first keeps the squares in range, and gives parallel vectors the very same direction.
  scaled = vector / vector.max_abs_component()
  scaled / scaled.length()
}

// Returns the length of a finite vector that isn't zero, even if its square is out of range.
pub fn length_of(vector: Vec2<F64>) -> F64 {
  claim not (result < 0.0)

  largest = vector.max_abs_component()
  largest * (vector / largest).length()
}

// Returns the angle to turn through, in radians, over -pi and up to pi.
pub fn angle_between(from: Direction, to: Direction) -> F64 {
  (sine, cosine) = (from.cross(to), from.dot(to))

  // Left to atan2, the sign of a zero would choose which way a U-turn goes.
  if sine == 0.0 and cosine < 0.0 { pi } else { sine.atan2(cosine) }
}

pub fn turned(direction: Direction, angle: F64) -> Direction {
  direction.rotate(Vec2 { x: angle.cos(), y: angle.sin() })
}
