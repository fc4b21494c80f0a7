// The part of a path between two consecutive knots, and the Bézier piece that draws it.

part reach

import ../hobby { Knot, Piece, are_apart, is_repeat, span_of, stands_off }
import ./plane { Direction, Point, direction_of, length_of, resolution }
import ./rounding { is_unit }

// How far a handle may be from its endpoint, in chord lengths. Hobby's formula has no bound when
// both directions point backward, and this is where METAFONT cuts it off.
const max_reach = 4.0

// `chord` and `length` describe the straight line from `start` to `end`.
pub data Stretch { start: Point, end: Point, chord: Direction, length: F64, tension: F64 }
  where not (length < 0.0)

// The two knots mustn't be a repeat.
pub fn Stretch.new(from: Knot, to: Knot) -> Stretch {
  claim if from.is_ordinary()
      and to.is_ordinary()
      and are_apart(from.point, to.point)
      and not is_repeat(from.point, to.point) {
    result.is_ordinary()
  }

  offset = to.point - from.point
  Stretch {
    start: from.point,
    end: to.point,
    chord: direction_of(offset),
    length: length_of(offset),
    tension: from.tension,
  }
}

// Returns the piece that leaves the start in one direction and arrives at the end in the other.
pub fn Stretch.piece(self, leaving: Direction, arriving: Direction) -> Piece {
  claim result.leaves_along(leaving) and result.arrives_along(arriving)
  claim if @is_ordinary() and is_unit(leaving, 1e-12) and is_unit(arriving, 1e-12) {
    result.is_finite() and result.has_clear_handles(@tension)
  }

  theta = Angle.between(@chord, leaving)
  phi = Angle.between(arriving, @chord)
  proof if @is_ordinary() and is_unit(leaving, 1e-12) and is_unit(arriving, 1e-12) {
    moves_off(self, leaving, @handle_length(theta, phi))
    moves_off(self, arriving, @handle_length(phi, theta))
  }

  Piece {
    start: @start,
    start_handle: @start + leaving * @handle_length(theta, phi),
    end_handle: @end - arriving * @handle_length(phi, theta),
    end: @end,
  }
}

type Angle { sin: F64, cos: F64 }

fn Angle.between(from: Direction, to: Direction) -> Angle {
  claim if is_unit(from, 1e-12) and is_unit(to, 1e-12) { result.is_unit() }

  Angle { sin: from.cross(to), cos: from.dot(to) }
}

// Near half a turn, a plain `1.0 + @cos` is all rounding, and only the sine still shows the angle.
fn Angle.one_plus_cos(self) -> F64 {
  claim if @is_unit() { 0.0 <= result <= 2.001 }

  (@sin * @sin + (1.0 + @cos) * (1.0 + @cos)) / 2.0
}

// However high the tension, a handle stays some hundreds of floats from its point. Any closer, and
// rounding would turn it or put it on the point, which makes a kink. The chord has room for that,
// since it isn't a repeat's.
fn Stretch.handle_length(self, near: Angle, far: Angle) -> F64 {
  claim not (result < 0.0)
  claim if @is_ordinary() and near.is_unit() and far.is_unit() { @is_clear_length(result) }

  shortest = 0.1 * resolution(@start, @end)
  velocity = @velocity(near, far)
  proof if @is_ordinary() and near.is_unit() and far.is_unit() {
    chord_has_room(self)
    covers_span(
      velocity,
      @length,
      @tension,
      (@end - @start).max_abs_component(),
      resolution(@start, @end),
    )
  }

  max(velocity, shortest)
}

// Hobby's length for a handle, from the curve's angles with the chord at this end and at the other.
fn Stretch.velocity(self, near: Angle, far: Angle) -> F64 {
  claim if @is_ordinary() and near.is_unit() and far.is_unit() {
    0.1 * @length / @tension <= result <= 4.0 * @length
  }

  skew = (near.sin - far.sin / 16.0) * (far.sin - near.sin / 16.0) * (near.cos - far.cos)
  numerator = (2.0 + F64(2).sqrt() * skew) / @tension
  golden = (F64(5).sqrt() - 1.0) / 2.0
  denominator = 3.0 * (golden * near.one_plus_cos() + (1.0 - golden) * far.one_plus_cos())
  proof if @is_ordinary() and near.is_unit() and far.is_unit() {
    skew_is_small(near, far)
    reach_is_bounded(numerator, denominator, @tension, @length)
  }

  // The denominator can be zero.
  min(numerator / denominator, max_reach) * @length
}

// What's known of a stretch between two ordinary knots that are apart, and aren't a repeat.
pub spec fn Stretch.is_ordinary(self) -> Bool {
  @start.x.abs() <= 1e20
    and @start.y.abs() <= 1e20
    and @end.x.abs() <= 1e20
    and @end.y.abs() <= 1e20
    and is_unit(@chord, 1e-14)
    and 1e-21 <= @length <= 1e21
    and @length >= 0.99 * (@end - @start).max_abs_component()
    and not is_repeat(@start, @end)
    and 0.75 <= @tension <= 1e20
}
