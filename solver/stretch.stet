// The part of a path between two consecutive knots, and the Bézier piece that draws it.
import ../hobby { Knot, Piece }
import ./plane { Direction, Point, direction_of, length_of }

// How far a handle may be from its endpoint, in chord lengths. Hobby's formula has no bound when
// both directions point backward, and this is where METAFONT cuts it off.
const max_reach = 4.0

// `chord` and `length` describe the straight line from `start` to `end`.
pub data Stretch { start: Point, end: Point, chord: Direction, length: F64, tension: F64 }
  where not (length < 0.0)

// The two knots have to be at different points.
pub fn Stretch.new(from: Knot, to: Knot) -> Stretch {
  offset = to.point - from.point
  Stretch {
    start: from.point,
    end: to.point,
    chord: direction_of(offset),
    length: length_of(offset),
    tension: from.tension,
  }
}

// Returns the piece that leaves the start in one direction and arrives at the end in the other.
pub fn Stretch.piece(self, leaving: Direction, arriving: Direction) -> Piece {
  claim result.leaves_along(leaving) and result.arrives_along(arriving)

  theta = Angle.between(@chord, leaving)
  phi = Angle.between(arriving, @chord)
  Piece {
    start: @start,
    start_handle: @start + leaving * @handle_length(theta, phi),
    end_handle: @end - arriving * @handle_length(phi, theta),
    end: @end,
  }
}

type Angle { sin: F64, cos: F64 }

fn Angle.between(from: Direction, to: Direction) -> Angle {
  Angle { sin: from.cross(to), cos: from.dot(to) }
}

// Hobby's velocity function, from the curve's angles with the chord at this end and at the other.
fn Stretch.handle_length(self, near: Angle, far: Angle) -> F64 {
  claim not (result < 0.0)

  skew = (near.sin - far.sin / 16.0) * (far.sin - near.sin / 16.0) * (near.cos - far.cos)
  numerator = (2.0 + F64(2).sqrt() * skew) / @tension
  golden = (F64(5).sqrt() - 1.0) / 2.0
  denominator = 3.0 * (1.0 + golden * near.cos + (1.0 - golden) * far.cos)

  // The denominator can be zero, or be rounded to just under it.
  min((numerator / denominator).abs(), max_reach) * @length
}
