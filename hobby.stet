// Draws a smooth curve through given points by Hobby's method, as cubic Bézier pieces. It also
// measures a curve, finds spots along it and cuts parts out of it.

pub module

import ./measure/curve
import ./solver/path
import ./solver/plane
import ./solver/rounding { trig_is_accurate }
import ./solver/straight

must not panic

// The loosest that a stretch can be, as in METAFONT. Not far below it, the equations for the
// directions may have no solution.
pub const min_tension = 0.75

// This is std's `vectors.Vec2<F64>`, which has an `x` and a `y`.
pub type Point = plane.Point

// How the curve goes through a knot.
pub type Join =
  // In whichever direction balances the bending on the two sides.
  | smooth
  // In the direction of this vector, whose length doesn't matter.
  | pinned(Point)
  // With each side free to take its own direction, as at the ends of an open curve.
  | corner

// A point for the curve to go through.
pub data Knot {
  point: Point,
  join: Join = :smooth,

  // This is for the stretch from this knot to the next. The higher it is, the closer that stretch
  // stays to a straight line.
  tension: F64 = 1.0,

  // This is for that stretch too.
  is_straight: Bool = false,
}

pub fn Knot.new(x: F64, y: F64) -> Knot {
  claim identical(result.point, Point { x, y }) and result.join is :smooth and result.tension == 1.0
  claim not result.is_straight

  Knot { point: Point { x, y } }
}

// Returns this knot with the curve's direction pinned to that of the vector (dx, dy).
pub fn Knot.pinned(self, dx: F64, dy: F64) -> Knot {
  claim result.join is :pinned(vector) and identical(vector, Point { x: dx, y: dy })
  claim identical(result.point, @point) and identical(result.tension, @tension)
  claim result.is_straight == @is_straight

  Knot { ..self, join: :pinned(Point { x: dx, y: dy }) }
}

// Returns this knot as a sharp corner.
pub fn Knot.corner(self) -> Knot {
  claim result.join is :corner
  claim identical(result.point, @point) and identical(result.tension, @tension)
  claim result.is_straight == @is_straight

  Knot { ..self, join: :corner }
}

// Returns this knot with a tension for the stretch that follows it.
pub fn Knot.with_tension(self, tension: F64) -> Knot {
  claim identical(result.tension, tension)
  claim identical(result.point, @point) and identical(result.join, @join)
  claim result.is_straight == @is_straight

  Knot { ..self, tension }
}

// Returns this knot with the stretch that follows it marked as a straight line, which the curve
// flows into and out of. The stretch still bends to follow a pin at either end, or to flow out of a
// marked stretch that meets it at an angle with no corner.
pub fn Knot.straight(self) -> Knot {
  claim result.is_straight and identical(result.tension, @tension)
  claim identical(result.point, @point) and identical(result.join, @join)

  Knot { ..self, is_straight: true }
}

// A cubic Bézier piece. It leaves `start` toward `start_handle`, and arrives at `end` from
// `end_handle`.
pub data Piece { start: Point, start_handle: Point, end_handle: Point, end: Point }

// Why a curve can't be drawn. The number is the knot's position in the list, counting from 0.
pub type Problem =
  | bad_point(Size)
  | bad_direction(Size)
  | bad_tension(Size)
  // A handle, or the distance to it or to the next knot, is more than an F64 can hold.
  | overflow

Problem is Shown {
  fn text(self) -> Text {
    match self {
      :bad_point(at) => "knot {at} needs finite coordinates"
      :bad_direction(at) => "knot {at} needs a pinned direction that is finite and isn't zero"
      :bad_tension(at) => "knot {at} needs a finite tension of at least {min_tension}"
      :overflow => "the curve is too large for 64-bit floats"
    }
  }
}

// Returns the curve from the first knot to the last. Piece i goes from knot i to knot i + 1. Two
// consecutive points that are equal, or closer than 1e-12 of their largest coordinate, are a
// repeat. Their piece has each handle on its own endpoint, and so does the piece for a lone point.
pub fn open_curve(knots: [Knot]) -> List<Piece> fails Problem {
  claim if succeeds {
    result.size == if knots.size < 2 { knots.size } else { knots.size - 1 }
      and joins_up(result, knots)
      and result.all(piece => piece.is_finite())
  }

  claim if succeeds {
    has_no_stray_kink(result, knots) and follows_pins(result, knots)
  }

  claim if succeeds { follows_marks(result, knots, false) }
  claim if knots.all(knot => knot.is_valid()) { succeeds or fails :overflow } else { fails }
  claim if first_invalid(knots) is some(at) { fails problem and problem.blames(knots[at], at) }
  claim if trig_is_accurate() and is_ordinary(knots) {
    succeeds and has_clear_handles(result, knots)
  }

  has_marks = check_knots_and_find_marks(knots)
  pieces = if has_marks { straight.open_pieces(knots) } else { path.open_pieces(knots) }

  check_handles(pieces)
  pieces
}

// Returns the loop through the knots. It has a piece for each knot, and the last piece goes back to
// the first knot, so don't list that one again.
pub fn closed_curve(knots: [Knot]) -> List<Piece> fails Problem {
  claim if succeeds {
    result.size == knots.size and joins_up(result, knots) and result.all(piece => piece.is_finite())
  }

  claim if succeeds {
    has_no_stray_kink(result, knots) and follows_pins(result, knots)
  }

  claim if succeeds and knots.size > 0 {
    flows_through(result[knots.size - 1], knots[0], result[0])
  }

  claim if succeeds { follows_marks(result, knots, true) }
  claim if knots.all(knot => knot.is_valid()) { succeeds or fails :overflow } else { fails }
  claim if first_invalid(knots) is some(at) { fails problem and problem.blames(knots[at], at) }
  claim if trig_is_accurate() and is_ordinary(knots) {
    succeeds and has_clear_handles(result, knots)
  }

  has_marks = check_knots_and_find_marks(knots)
  pieces = if has_marks { straight.closed_pieces(knots) } else { path.closed_pieces(knots) }

  check_handles(pieces)
  pieces
}

// Refuses the first invalid knot, or returns whether any is marked straight. Doing both at once
// saves a long path another pass through memory.
fn check_knots_and_find_marks(knots: [Knot]) -> Bool fails Problem {
  claim if succeeds { result == knots.any(knot => knot.is_straight) }

  var has_marks = false
  for at, knot in knots {
    if not knot.point.is_finite() { fail :bad_point(at) }
    if knot.join is :pinned(vector) and (not vector.is_finite() or vector == Point.zero()) {
      fail :bad_direction(at)
    }

    if not (knot.tension.is_finite() and knot.tension >= min_tension) { fail :bad_tension(at) }
    has_marks = has_marks or knot.is_straight
  }

  has_marks
}

fn check_handles(pieces: [Piece]) fails Problem {
  for piece in pieces {
    if not (piece.start_handle.is_finite() and piece.end_handle.is_finite()) { fail :overflow }
  }
}

// A curve that's ready for questions about distances along it, which count from its start.
pub type MeasuredCurve = curve.MeasuredCurve

// A point on a curve, and the direction there as a vector of length 1. Only a curve of length 0 has
// no direction.
pub data Spot { point: Point, direction: Point? }

// A shape in a diagram, at whose edge a curve can start or stop. It includes that edge.
pub type Node =
  // Its center and its radius.
  | circle(Point, F64)
  // An upright box, by the corner with its least x and y, and the corner with its greatest.
  | box(Point, Point)

pub fn circle(x: F64, y: F64, radius: F64) -> Node { :circle(Point { x, y }, radius) }

pub fn box(least_x: F64, least_y: F64, greatest_x: F64, greatest_y: F64) -> Node {
  :box(Point { x: least_x, y: least_y }, Point { x: greatest_x, y: greatest_y })
}

// Why a curve can't be measured, or a question about it can't be answered. The number is a piece's
// position in the list, counting from 0.
pub type MeasureProblem =
  | bad_piece(Size)
  // This piece doesn't start exactly where the one before it ends.
  | gap(Size)
  | too_long
  | not_finite
  // A part's second distance is below its first.
  | backward
  | negative_radius
  // A box's least x or y is above its greatest.
  | inverted_box
  | no_knots

MeasureProblem is Shown {
  fn text(self) -> Text {
    match self {
      :bad_piece(at) => "piece {at} needs finite coordinates"
      :gap(at) => "piece {at} doesn't start where the one before it ends"
      :too_long => "the curve's length is too large for a 64-bit float"
      :not_finite => "a distance, or a number in a node, has to be finite"
      :backward => "a part's second distance can't be below its first"
      :negative_radius => "a circle's radius can't be negative"
      :inverted_box => "a box's least x or y can't be above its greatest"
      :no_knots => "a curve with no knots has no spots or parts"
    }
  }
}

// Measures the pieces of an open curve or of a part. It stays open even if it ends where it starts.
pub fn measure_open(take pieces: List<Piece>) -> MeasuredCurve fails MeasureProblem {
  claim if is_chain(old pieces, false) { succeeds or fails :too_long } else { fails }
  claim if succeeds { result.is_of(old pieces, false) }

  curve.measure(pieces, false)
}

// Measures the pieces of a closed curve, on which distances wrap round.
pub fn measure_closed(take pieces: List<Piece>) -> MeasuredCurve fails MeasureProblem {
  claim if is_chain(old pieces, true) { succeeds or fails :too_long } else { fails }
  claim if succeeds { result.is_of(old pieces, true) }

  curve.measure(pieces, true)
}

// The claims above are written in terms of these definitions, which are never compiled.

pub spec fn Knot.is_valid(self) -> Bool {
  @has_valid_point() and @has_valid_pin() and @has_valid_tension()
}

pub spec fn Knot.has_valid_point(self) -> Bool { @point.x.is_finite() and @point.y.is_finite() }

pub spec fn Knot.has_valid_pin(self) -> Bool {
  if @join is :pinned(v) {
    v.x.is_finite() and v.y.is_finite() and (v.x != 0.0 or v.y != 0.0)
  }
}

pub spec fn Knot.has_valid_tension(self) -> Bool { @tension.is_finite() and @tension >= 0.75 }

pub spec fn first_invalid(knots: [Knot]) -> Int? { knots.find_where(knot => not knot.is_valid()) }

// The problem names this knot's position, and the first of its point, pin and tension that's wrong.
pub spec fn Problem.blames(self, knot: Knot, position: Int) -> Bool {
  match self {
    :bad_point(at) => at == position and not knot.has_valid_point()
    :bad_direction(at) => at == position and knot.has_valid_point() and not knot.has_valid_pin()
    :bad_tension(at) => at == position
      and knot.has_valid_point()
      and knot.has_valid_pin()
      and not knot.has_valid_tension()
    :overflow => false
  }
}

pub spec fn Piece.is_finite(self) -> Bool {
  @start.is_finite() and @start_handle.is_finite() and @end_handle.is_finite() and @end.is_finite()
}

// Each piece goes from its own knot to the next one, or from the last knot to the first.
pub spec fn joins_up(pieces: [Piece], knots: [Knot]) -> Bool {
  pieces.size <= knots.size and every at, piece in pieces {
    identical(piece.start, knots[at].point)
      and identical(piece.end, knots[if at + 1 < knots.size { at + 1 } else { 0 }].point)
      and piece.stays_if_repeat()
  }
}

// Whether two consecutive points count as one point that's given twice.
pub spec fn is_repeat(a: Point, b: Point) -> Bool {
  opaque

  limit = 1e-12 * max(max(a.x.abs(), a.y.abs()), max(b.x.abs(), b.y.abs()))
  a == b or ((b.x - a.x).abs() < limit and (b.y - a.y).abs() < limit)
}

pub spec fn Piece.stays_if_repeat(self) -> Bool {
  if is_repeat(@start, @end) {
    identical(@start_handle, @start) and identical(@end_handle, @end)
  }
}

// This covers each knot but the first. A closed curve has a separate claim for that one.
pub spec fn has_no_stray_kink(pieces: [Piece], knots: [Knot]) -> Bool {
  pieces.size <= knots.size
    and every at in 1..pieces.size { flows_through(pieces[at - 1], knots[at], pieces[at]) }
}

// Unless the knot is a corner or a repeat, the pieces on its two sides go the same way there.
pub spec fn flows_through(before: Piece, knot: Knot, after: Piece) -> Bool {
  knot.join is :corner
    or is_repeat(before.start, before.end)
    or is_repeat(after.start, after.end)
    or any direction: Point {
      before.arrives_along(direction) and after.leaves_along(direction)
    }
}

// Each piece that isn't a repeat goes the pinned way at whichever of its ends are pinned.
pub spec fn follows_pins(pieces: [Piece], knots: [Knot]) -> Bool {
  pieces.size <= knots.size and every at, piece in pieces {
    piece.follows(knots[at], knots[if at + 1 < knots.size { at + 1 } else { 0 }])
  }
}

pub spec fn Piece.follows(self, from: Knot, to: Knot) -> Bool {
  if not is_repeat(@start, @end) {
    (if from.join is :pinned(vector) { @leaves_along(plane.direction_of(vector)) })
      and (if to.join is :pinned(vector) { @arrives_along(plane.direction_of(vector)) })
  }
}

// A marked stretch goes along its line at both ends, and so do the pieces that flow into it and out
// of it. The exceptions are at a pin, and at the start of a marked stretch that flows out of
// another.
pub spec fn follows_marks(pieces: [Piece], knots: [Knot], is_closed: Bool) -> Bool {
  pieces.size <= knots.size and every at, piece in pieces {
    piece.starts_as_marked(knots, at, is_closed) and piece.ends_as_marked(knots, at, is_closed)
  }
}

pub spec fn Piece.starts_as_marked(self, knots: [Knot], at: Int, is_closed: Bool) -> Bool {
  require 0 <= at < knots.size

  (before, from, to) = (knot_at(knots, at - 1), knots[at], knot_at(knots, at + 1))
  if (is_closed or at > 0) and from.join is :smooth and is_line(before, from) {
    is_repeat(from.point, to.point) or @leaves_along(heading(before, from))
  } else {
    if is_line(from, to) and from.join is not :pinned(_) { @leaves_along(heading(from, to)) }
  }
}

pub spec fn Piece.ends_as_marked(self, knots: [Knot], at: Int, is_closed: Bool) -> Bool {
  require 0 <= at < knots.size

  (from, to, after) = (knots[at], knot_at(knots, at + 1), knot_at(knots, at + 2))
  if is_line(from, to) {
    if to.join is not :pinned(_) { @arrives_along(heading(from, to)) }
  } else if (is_closed or at + 2 < knots.size) and to.join is :smooth and is_line(to, after) {
    is_repeat(from.point, to.point) or @arrives_along(heading(to, after))
  } else {
    true
  }
}

// Positions just beyond either end wrap round.
pub spec fn knot_at(knots: [Knot], at: Int) -> Knot {
  require knots.size > 0, -1 <= at <= knots.size + 1

  knots[
    if at < 0 {
      knots.size - 1
    } else if at < knots.size {
      at
    } else {
      min(at - knots.size, knots.size - 1)
    }
  ]
}

pub spec fn is_line(from: Knot, to: Knot) -> Bool {
  from.is_straight and not is_repeat(from.point, to.point)
}

pub spec fn heading(from: Knot, to: Knot) -> Point { plane.direction_of(to.point - from.point) }

// The first handle is some distance ahead of the start in this direction, rounded as floats are.
pub spec fn Piece.leaves_along(self, direction: Point) -> Bool {
  any distance: F64 {
    not (distance < 0.0) and identical(@start_handle, @start + direction * distance)
  }
}

pub spec fn Piece.arrives_along(self, direction: Point) -> Bool {
  any distance: F64 {
    not (distance < 0.0) and identical(@end_handle, @end - direction * distance)
  }
}

// These limits are the proof's, and the code takes far larger and smaller numbers.
pub spec fn is_ordinary(knots: [Knot]) -> Bool {
  every knot in knots {
    knot.is_ordinary() and every other in knots {
      is_repeat(knot.point, other.point) or are_apart(knot.point, other.point)
    }
  }
}

// The knot is valid, and none of its numbers is near the ends of the range of floats. A pin may be
// the step between two such knots.
pub spec fn Knot.is_ordinary(self) -> Bool {
  @point.x.abs() <= 1e20
    and @point.y.abs() <= 1e20
    and 0.75 <= @tension <= 1e20
    and if @join is :pinned(v) {
      v.x.abs() <= 3e20 and v.y.abs() <= 3e20 and (v.x.abs() >= 1e-20 or v.y.abs() >= 1e-20)
    }
}

pub spec fn are_apart(a: Point, b: Point) -> Bool {
  (b.x - a.x).abs() >= 1e-20 or (b.y - a.y).abs() >= 1e-20
}

pub spec fn has_clear_handles(pieces: [Piece], knots: [Knot]) -> Bool {
  pieces.size <= knots.size and every at, piece in pieces {
    piece.is_finite()
      and (is_repeat(piece.start, piece.end) or piece.has_clear_handles(knots[at].tension))
  }
}

// Neither handle sits on its endpoint, where it would give the curve no direction.
pub spec fn Piece.has_clear_handles(self, tension: F64) -> Bool {
  span = span_of(@start, @end, tension)
  stands_off(@start, @start_handle, span) and stands_off(@end, @end_handle, span)
}

// The distance between two points, over the tension. No tension takes it below 1e-12 of their
// largest coordinate.
pub spec fn span_of(start: Point, end: Point, tension: F64) -> F64 {
  distance = (end - start).max_abs_component()
  largest = max(start.max_abs_component(), end.max_abs_component())
  max(distance / tension, 1e-12 * largest)
}

// The handle is at least a sixteenth of the span from its point.
pub spec fn stands_off(point: Point, handle: Point, span: F64) -> Bool {
  (handle - point).max_abs_component() >= span / 16.0
}

// The pieces are finite, and each starts where the one before it ends.
pub spec fn is_chain(pieces: [Piece], is_closed: Bool) -> Bool {
  (every piece in pieces { piece.is_finite() })
    and (every at in 1..pieces.size { pieces[at].start == pieces[at - 1].end })
    and if is_closed and pieces.size > 0 { pieces[0].start == pieces[pieces.size - 1].end }
}

// It's a repeat's piece.
pub spec fn Piece.is_dot(self) -> Bool {
  is_repeat(@start, @end) and @start_handle == @start and @end_handle == @end
}

pub spec fn Piece.stays_at(self, point: Point) -> Bool {
  @start == point and @start_handle == point and @end_handle == point and @end == point
}

pub spec fn Node.is_valid(self) -> Bool {
  match self {
    :circle(center, radius) => center.is_finite() and radius.is_finite() and radius >= 0.0
    :box(least, greatest) =>
      least.is_finite() and greatest.is_finite() and least.x <= greatest.x and least.y <= greatest.y
  }
}
