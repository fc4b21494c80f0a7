// Brings huge and tiny differences to where they can be squared. The scales are powers of two, so
// they round nothing, except for a number under about 1e-97 that's scaled down with huge ones.
import ../solver/plane { Point }

// Differences in this range are left as they are, since their squares fit with room to spare.
const least_unscaled = 1e-100
const greatest_unscaled = 1e100

// This is about 5e210. It brings both the smallest float and the largest to where they can be
// squared.
const large_scale = F64(1).ldexp(700)

// Returns the scale for differences of up to this size, which is infinite if one has overflowed.
pub fn scale_for(largest: F64) -> F64 {
  if largest > greatest_unscaled {
    1.0 / large_scale
  } else if largest < least_unscaled {
    large_scale
  } else {
    1.0
  }
}

// Returns `(to - from) * scale`, in whichever order doesn't overflow.
pub fn scaled_gap(from: F64, to: F64, scale: F64) -> F64 {
  if scale < 1.0 { to * scale - from * scale } else { (to - from) * scale }
}

pub fn scaled_step(from: Point, to: Point, scale: F64) -> Point {
  if scale == 1.0 { return to - from }  // Even multiplying by 1 is slow for a float under 1e-308.
  Point { x: scaled_gap(from.x, to.x, scale), y: scaled_gap(from.y, to.y, scale) }
}
