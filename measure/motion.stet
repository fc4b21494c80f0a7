// How a point moves along a piece as `t` goes from 0 to 1. A length is the integral of its speed.
import ../hobby { Piece }
import ../solver/plane { Point }
import ./scale { scale_for, scaled_step }

// The steps from each control point of a piece to the next, multiplied by `scale`.
pub type Motion { first: Point, middle: Point, last: Point, scale: F64 }

// The speed is integrated in panels, each a whole number of ticks wide. A panel of one tick adds
// less than 1e-12 of the length in error, even if the piece doubles back in it.
const ticks = 1 << 20

type Tick = Int where 0 <= it <= ticks

// The 8-point Gauss-Legendre rule. Each offset is used on both sides of a panel's middle.
const gauss_rule: [(F64, F64); 4] = [
  (0.1834346424956498, 0.362683783378362),
  (0.525532409916329, 0.31370664587788727),
  (0.7966664774136267, 0.22238103445337448),
  (0.9602898564975363, 0.10122853629037626),
]

pub fn Motion.new(piece: Piece) -> Motion {
  largest = (piece.start_handle - piece.start).abs()
    .max((piece.end_handle - piece.start_handle).abs())
    .max((piece.end - piece.end_handle).abs())

  scale = scale_for(largest.max_abs_component())
  Motion {
    first: scaled_step(piece.start, piece.start_handle, scale),
    middle: scaled_step(piece.start_handle, piece.end_handle, scale),
    last: scaled_step(piece.end_handle, piece.end, scale),
    scale,
  }
}

// Returns the length from the start to `t`, which is infinite if it's too large for a float.
pub fn Motion.length_to(self, t: F64) -> F64 {
  var tick: Tick = 0, length = 0.0
  while tick < ticks and t_of(tick) < t {
    decreases ticks - tick

    next = @panel_end(tick)
    length += @panel_length(t_of(tick), min(t_of(next), t))
    tick = next
  }

  length / @scale
}

fn t_of(tick: Tick) -> F64 { F64(tick) / F64(ticks) }

fn Motion.velocity(self, t: F64) -> Point {
  s = 1.0 - t
  @first * (3.0 * s * s) + @middle * (6.0 * s * t) + @last * (3.0 * t * t)
}

// Read as a complex number, the velocity is a quadratic in `t`, and the speed is smooth except at
// its roots. A panel goes at most halfway to the nearest root, which makes the rule good to about
// 1e-13. Comparing two estimates instead would miss a short stretch where the piece doubles back.
fn Motion.panel_end(self, start: Tick) -> Tick {
  require start < ticks

  claim start < result

  t = t_of(start)
  (early, late) = (@middle - @first, @last - @middle)
  constant = @velocity(t).length()
  linear = 6.0 * early.mix(late, t).length()
  square = 3.0 * (late - early).length()

  // There's no root until the other two terms can add up to the constant one.
  clearance = 2.0 * constant / (linear + (linear * linear + 4.0 * square * constant).sqrt())
  start + (clearance / 2.0 * F64(ticks)).to_int_clamped(1, ticks - start)
}

fn Motion.panel_length(self, from: F64, to: F64) -> F64 {
  (center, radius) = ((from + to) / 2.0, (to - from) / 2.0)
  var sum = 0.0
  for (offset, weight) in gauss_rule {
    (before, after) = (@velocity(center - radius * offset), @velocity(center + radius * offset))
    sum += weight * (before.length() + after.length())
  }

  sum * radius
}
