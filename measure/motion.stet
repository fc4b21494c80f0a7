// How a point moves along a piece as `t` goes from 0 to 1. A length is the integral of its speed.
import ../hobby { Piece }
import ../solver/plane { Direction, Point, direction_of }
import ./scale { scale_for, scaled_step }
import ./trim { trimmed }

// The steps from each control point of a piece to the next, multiplied by `scale`.
pub type Motion { first: Point, middle: Point, last: Point, scale: F64 }

// The speed is integrated in panels, each a whole number of ticks wide. A panel of one tick adds
// less than 1e-12 of the length in error, even if the piece doubles back in it.
const ticks = 1 << 20

type Tick = Int where 0 <= it <= ticks

// The 8-point Gauss-Legendre rule. Each offset is used on both sides of a panel's middle.
const gauss_rule: [(F64, F64); 4] = [
  (0.1834346424956498, 0.362683783378362),
  (0.525532409916329, 0.31370664587788727),
  (0.7966664774136267, 0.22238103445337448),
  (0.9602898564975363, 0.10122853629037626),
]

pub fn Motion.new(piece: Piece) -> Motion {
  largest = (piece.start_handle - piece.start).abs()
    .max((piece.end_handle - piece.start_handle).abs())
    .max((piece.end - piece.end_handle).abs())

  scale = scale_for(largest.max_abs_component())
  Motion {
    first: trimmed(scaled_step(piece.start, piece.start_handle, scale)),
    middle: trimmed(scaled_step(piece.start_handle, piece.end_handle, scale)),
    last: trimmed(scaled_step(piece.end_handle, piece.end, scale)),
    scale,
  }
}

// Returns the length from the start to `t`, which is infinite if it's too large for a float.
pub fn Motion.length_to(self, t: F64) -> F64 {
  var tick: Tick = 0, length = 0.0
  while tick < ticks and t_of(tick) < t {
    decreases ticks - tick

    next = @panel_end(tick)
    length += @panel_length(t_of(tick), min(t_of(next), t))
    tick = next
  }

  length / @scale
}

// Returns the `t` that's this far along, or 1 if the piece is no longer than that.
pub fn Motion.t_at(self, length: F64) -> F64 {
  var tick: Tick = 0, remaining = length * @scale
  while tick < ticks {
    decreases ticks - tick

    next = @panel_end(tick)
    whole = @panel_length(t_of(tick), t_of(next))
    if remaining < whole { return @t_in_panel(t_of(tick), t_of(next), remaining, whole) }
    remaining -= whole
    tick = next
  }

  1.0
}

// Returns none only if the piece never moves.
pub fn Motion.direction_at(self, t: F64) -> Direction? {
  if 0.0 < t < 1.0 {
    // Where the piece stops, its velocity is all rounding, so this looks a little further on.
    for ahead in [0.0, 1e-8, 1e-6, 1e-4, 1e-2] {
      if @is_moving(t + ahead) { return direction_of(@velocity(t + ahead)) }
    }
  }

  // If a handle is on its endpoint, the next control point gives the direction.
  for step in if t < 1.0 { [@first, @middle, @last] } else { [@last, @middle, @first] } {
    if step != Point.zero() { return direction_of(step) }
  }

  none
}

fn t_of(tick: Tick) -> F64 { F64(tick) / F64(ticks) }

fn Motion.velocity(self, t: F64) -> Point {
  s = 1.0 - t
  @first * (3.0 * s * s) + @middle * (6.0 * s * t) + @last * (3.0 * t * t)
}

// Whether the velocity stands well clear of the rounding in its three terms.
fn Motion.is_moving(self, t: F64) -> Bool {
  terms = Motion { ..self, first: @first.abs(), middle: @middle.abs(), last: @last.abs() }
  @velocity(t).max_abs_component() > 1e-9 * terms.velocity(t).max_abs_component()
}

// Read as a complex number, the velocity is a quadratic in `t`, and the speed is smooth except at
// its roots. A panel goes at most halfway to the nearest root, which makes the rule good to about
// 1e-13. Comparing two estimates instead would miss a short stretch where the piece doubles back.
fn Motion.panel_end(self, start: Tick) -> Tick {
  require start < ticks

  claim start < result

  t = t_of(start)
  (early, late) = (@middle - @first, @last - @middle)
  constant = @velocity(t).length()
  linear = 6.0 * early.mix(late, t).length()
  square = 3.0 * (late - early).length()

  // There's no root until the other two terms can add up to the constant one.
  clearance = 2.0 * constant / (linear + (linear * linear + 4.0 * square * constant).sqrt())
  start + (clearance / 2.0 * F64(ticks)).to_int_clamped(1, ticks - start)
}

fn Motion.panel_length(self, from: F64, to: F64) -> F64 {
  (center, radius) = ((from + to) / 2.0, (to - from) / 2.0)
  var sum = 0.0
  for (offset, weight) in gauss_rule {
    (before, after) = (@velocity(center - radius * offset), @velocity(center + radius * offset))
    sum += weight * (before.length() + after.length())
  }

  sum * radius
}

// Newton's method, which falls back on halving if a step would leave the range that has the answer.
// `whole` is the panel's length, and `length` is less.
fn Motion.t_in_panel(self, from: F64, to: F64, length: F64, whole: F64) -> F64 {
  var low = from, high = to, t = from + (to - from) * (length / whole)
  for _ in 0..64 {
    miss = @panel_length(from, t) - length
    next = t - miss / @velocity(t).length()
    if next.is_near(t, 1e-10) { return next.clamp(from, to) }
    if miss < 0.0 { low = t } else { high = t }
    t = if low < next < high { next } else { (low + high) / 2.0 }
  }

  t
}
