// Gives up a tiny part of a step for speed. A product that's under 1e-308 is very slow to work out,
// and a curve that settles onto an axis would have such products in every piece.
import ../solver/plane { Point }

// An x or a y that's any larger can be multiplied by a small `t` and then squared, and still be
// over 1e-308.
const negligible = 1e-130

// This is 1e30 times `negligible`, so what's dropped is far under the rounding in what's kept.
// Accuracy needs only that, so it doesn't have to match `least_unscaled` in scale.stet. But if
// it were higher, a piece between the two would be neither scaled up nor trimmed, and would be
// slow.
const dominant = 1e-100

// Drops a step's x or y if it's negligible and the other is dominant.
pub fn trimmed(step: Point) -> Point {
  (x, y) = (step.x.abs(), step.y.abs())

  // This is one instruction, where `min` takes several to deal with NaNs. It runs for every step.
  smaller = if x < y { x } else { y }
  if smaller >= negligible { return step }
  if x > dominant {
    Point { ..step, y: 0.0 }
  } else if y > dominant {
    Point { ..step, x: 0.0 }
  } else {
    step
  }
}
