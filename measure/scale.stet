// Brings huge and tiny differences to where they can be squared. The scales are powers of two, so
// they cost no precision.
import ../solver/plane { Point }

const large_scale = F64(1).ldexp(700)

// Returns the scale for differences of up to this size, which is infinite if one has overflowed.
pub fn scale_for(largest: F64) -> F64 {
  if largest > 1e100 { 1.0 / large_scale } else if largest < 1e-100 { large_scale } else { 1.0 }
}

// Returns `(to - from) * scale`, in whichever order doesn't overflow.
pub fn scaled_gap(from: F64, to: F64, scale: F64) -> F64 {
  if scale < 1.0 { to * scale - from * scale } else { (to - from) * scale }
}

pub fn scaled_step(from: Point, to: Point, scale: F64) -> Point {
  if scale == 1.0 { return to - from }  // Even multiplying by 1 is slow for a float under 1e-308.
  Point { x: scaled_gap(from.x, to.x, scale), y: scaled_gap(from.y, to.y, scale) }
}

// Drops a step's x or y if it's tiny, and the other is at least 1e30 times as large. A curve that
// settles onto an axis has such steps, and a product that's under 1e-308 is very slow to work out.
pub fn trimmed(step: Point) -> Point {
  (x, y) = (step.x.abs(), step.y.abs())
  if (if x < y { x } else { y }) >= 1e-130 { return step }
  if x > 1e-100 {
    Point { ..step, y: 0.0 }
  } else if y > 1e-100 {
    Point { ..step, x: 0.0 }
  } else {
    step
  }
}
