// A curve whose knots' distances are known.

part locality, terms

import ../hobby { MeasureProblem, Node, Piece, Spot, is_chain }
import ../solver/plane { resolution }
import ./bezier { controls_of, cut, dot_at, is_dot, point_at, reversed }
import ./motion { Motion }
import ./node { check_node, contains, exit_from, off_edge }
import ./scale { trimmed }

// `distances` has the distance at which each piece starts, and then the length.
pub type MeasuredCurve { pieces: List<Piece>, distances: List<F64>, is_closed: Bool }
  where distances.size == pieces.size + 1
  claim is_chain(@pieces, @is_closed) and rises_along(@distances, @pieces)
  claim are_tallied(@distances, @pieces)

pub fn measure(take pieces: List<Piece>, is_closed: Bool) -> MeasuredCurve fails MeasureProblem {
  claim if is_chain(old pieces, is_closed) { succeeds or fails :too_long } else { fails }
  claim if succeeds { result.is_of(old pieces, is_closed) }

  check_pieces(pieces, is_closed)
  distances = distances_along(pieces)
  MeasuredCurve { pieces, distances, is_closed }
}

pub fn MeasuredCurve.length(self) -> F64 { @distances[@pieces.size] }

// Returns each knot's distance along the curve from its start. A closed curve's first knot is
// listed once, at 0.
pub fn MeasuredCurve.knot_distances(self) -> [F64] {
  if @is_closed or @pieces.is_empty() { @distances[..@pieces.size] } else { @distances[..] }
}

// Returns the point and the direction at this distance. At a corner or a repeat, they're the ones
// with which the curve leaves, and at an open curve's end, the ones with which it arrives. On an
// open curve, a distance beyond an end counts as that end. On a closed one, distances wrap round.
pub fn MeasuredCurve.spot(self, distance: F64) -> Spot fails MeasureProblem {
  claim if not distance.is_finite() {
    fails :not_finite
  } else if @pieces.is_empty() {
    fails :no_knots
  } else {
    succeeds and result.point.is_finite()
  }

  // At a knot's own distance, it's the point from which the curve leaves.
  claim if succeeds {
    every at, piece in @pieces {
      if distance == @distances[at] and not piece.is_dot() { identical(result.point, piece.start) }
    }
  }

  // At an open curve's end or beyond it, it's the point where the curve arrives.
  claim if succeeds and not @is_closed and distance >= @length() {
    every at, piece in @pieces {
      if @distances[at + 1] == @length() and not piece.is_dot() {
        identical(result.point, piece.end)
      }
    }
  }

  if not distance.is_finite() { fail :not_finite }
  if @pieces.is_empty() { fail :no_knots }
  if @length() == 0.0 { return Spot { point: @pieces[0].start, direction: none } }

  place = @locate(@in_range(distance))
  piece = @pieces[place.at]
  Spot { point: point_at(piece, place.t), direction: Motion(piece).direction_at(place.true_t) }
}

// Returns the pieces from one distance to another, which start and end on the spots there. Only the
// first and last may be cut, and repeats' pieces at the very ends are left out. On a closed curve,
// the part may run through the first knot, and stops after one lap. A part of no length is one
// piece that stays at the spot.
pub fn MeasuredCurve.part(self, from: F64, to: F64) -> List<Piece> fails MeasureProblem {
  claim if not (from.is_finite() and to.is_finite()) {
    fails :not_finite
  } else if to < from {
    fails :backward
  } else if @pieces.is_empty() {
    fails :no_knots
  } else {
    succeeds and 1 <= result.size <= @pieces.size + 1
  }

  claim if succeeds { is_chain(result, false) and is_run_of(result, @pieces) }
  claim if succeeds { result[0].start == @spot(from).point }
  claim if succeeds and from == to { result is [only] and only.stays_at(@spot(from).point) }

  if not (from.is_finite() and to.is_finite()) { fail :not_finite }
  if to < from { fail :backward }
  if @pieces.is_empty() { fail :no_knots }
  if @length() == 0.0 { return [dot_at(@pieces[0].start)] }

  first = @in_range(from)
  last = if @is_closed and to - from >= @length() { first } else { @in_range(to) }

  // Rounding can bring the two together, both when they're very close and when they're a lap apart.
  wraps = @is_closed and (last < first or (last == first and to - from > @length() / 2.0))
  start = @locate(first)
  if from < to and @end_of_part(last, wraps) is some(end) and start.is_before(end) {
    @pieces_between(@start_of_part(start, end), end)
  } else {
    [dot_at(point_at(@pieces[start.at], start.t))]
  }
}

// Returns the part from where the curve first leaves the start's node to where it last enters the
// end's. An end that has no node, or isn't in it, stays as it is. If nothing is left, there are no
// pieces.
pub fn MeasuredCurve.between(self, start: Node? = none, end: Node? = none) -> List<Piece>
    fails MeasureProblem {
  claim if @pieces.is_empty() { fails }
  claim if start is some(node) and not node.is_valid() { fails }
  claim if end is some(node) and not node.is_valid() { fails }
  claim if succeeds { is_chain(result, false) and is_run_of(result, @pieces) }

  if start is some(node) { check_node(node) }
  if end is some(node) { check_node(node) }
  if @pieces.is_empty() { fail :no_knots }

  var from = Crossing { edge: 0.0, clear: 0.0 }, cuts = 0
  if start is some(node) and contains(node, @pieces[0].start) {
    from = @first_exit(node) else return []
    cuts += 1
  }

  var to = Crossing { edge: @length(), clear: @length() }
  if end is some(node) and contains(node, @pieces[@pieces.size - 1].end) {
    to = @last_entry(node) else return []
    cuts += 1
  }

  // Where two nodes touch, rounding may seem to leave a little between them, or at a slant a lot.
  // So some of the curve has to be clear of both, by more than the rounding in its distances.
  rounding = 1e-14 * max(@length(), @pieces[0].start.max_abs_component())
  if (cuts > 0 and to.edge <= from.edge) or (cuts == 2 and to.clear - from.clear <= rounding) {
    return []
  }

  @part(from.edge, to.edge)
}

// The distance at which the curve crosses a node's edge, and the nearest one toward the part at
// which it's further from that edge than rounding could account for.
type Crossing { edge: F64, clear: F64 }

fn MeasuredCurve.first_exit(self, node: Node) -> Crossing? {
  for at, piece in @pieces {
    if exit_from(node, piece) is some(exit) {
      clear = if exit.clear < 1.0 { @distance_to(at, exit.clear) } else { @clear_after(node, at) }
      return Crossing { edge: @distance_to(at, exit.start), clear }
    }
  }

  none
}

fn MeasuredCurve.last_entry(self, node: Node) -> Crossing? {
  for at, piece in reverse @pieces {
    if exit_from(node, reversed(piece)) is some(exit) {
      t = 1.0 - exit.clear
      clear = if t > 0.0 { @distance_to(at, t) } else { @clear_before(node, at) }
      return Crossing { edge: @distance_to(at, 1.0 - exit.start), clear }
    }
  }

  none
}

// A curve that leaves at the end of a piece may be on the edge for some pieces more.
fn MeasuredCurve.clear_after(self, node: Node, leaving: Size) -> F64 {
  for at in leaving + 1..@pieces.size {
    if off_edge(node, @pieces[at]) is some(t) { return @distance_to(at, t) }
  }

  @length()
}

fn MeasuredCurve.clear_before(self, node: Node, entering: Size) -> F64 {
  require entering < @pieces.size

  for at in reverse 0..entering {
    if off_edge(node, reversed(@pieces[at])) is some(t) { return @distance_to(at, 1.0 - t) }
  }

  0.0
}

// A repeat's piece counts as 0, even if its ends differ.
fn MeasuredCurve.distance_to(self, at: Size, t: F64) -> F64 {
  require at < @pieces.size

  if t == 1.0 { return @distances[at + 1] }
  min(@distances[at] + Motion(@pieces[at]).length_to(t), @distances[at + 1])
}

// A place on piece `at`, which isn't a repeat's. `t` is `true_t`, or 0 or 1 if that's very near.
type Place { at: Size, t: F64, true_t: F64 }

// An end of a part. Past a closed curve's first knot, `at` keeps counting into a second lap.
type Cut { at: Size, t: F64 }

// Between two very close distances, rounding may put the `t`s out of order, and that's still a cut.
fn Place.is_before(self, end: Cut) -> Bool {
  @at < end.at or (@at == end.at and @t != end.t and @t != 1.0)
}

fn MeasuredCurve.in_range(self, distance: F64) -> F64 {
  claim 0.0 <= result <= @length()

  wraps = @is_closed and not (0.0 <= distance < @length())
  wrapped = if wraps { distance.floor_mod(@length()) } else { distance }
  if wrapped > 0.0 { min(wrapped, @length()) } else { 0.0 }
}

fn MeasuredCurve.locate(self, distance: F64) -> Place {
  require @length() > 0.0, 0.0 <= distance <= @length()

  claim result.at < @pieces.size
  claim @distances[result.at] <= distance and @distances[result.at] < @distances[result.at + 1]
  claim distance < @distances[result.at + 1] or (distance == @length() and result.t == 1.0)
  claim distance <= @distances[result.at + 1]
  claim if distance == @distances[result.at] { result.t == 0.0 }

  if distance == @length() { return @arrival(distance) }

  at = @distances.partition_point(start => start <= distance) - 1
  (behind, ahead) = (distance - @distances[at], @distances[at + 1] - distance)
  if behind == 0.0 { return Place { at, t: 0.0, true_t: 0.0 } }

  true_t = Motion(@pieces[at]).t_at(behind)
  t = if min(behind, ahead) >= @grain(at) { true_t } else if behind <= ahead { 0.0 } else { 1.0 }
  Place { at, t, true_t }
}

// Returns where the curve arrives at the knots that have this distance.
fn MeasuredCurve.arrival(self, distance: F64) -> Place {
  require 0.0 < distance <= @length()

  claim result.at < @pieces.size and @distances[result.at] < distance <= @distances[result.at + 1]
  claim result.t == 1.0

  Place { at: @distances.partition_point(start => start < distance) - 1, t: 1.0, true_t: 1.0 }
}

// At a knot, a part ends on the piece that arrives there. Returns none if no piece does.
fn MeasuredCurve.end_of_part(self, distance: F64, wraps: Bool) -> Cut? {
  require @length() > 0.0, 0.0 <= distance <= @length()

  claim if result is some(end) {
    end.at <= (if wraps { @pieces.size } else { 0 }) + @locate(distance).at
  }

  place = @locate(distance)
  lap = if wraps { @pieces.size } else { 0 }
  if place.t != 0.0 { return Cut { at: lap + place.at, t: place.t } }

  knot = @distances[place.at]
  if knot > 0.0 { return Cut { at: lap + @arrival(knot).at, t: 1.0 } }
  if wraps { Cut { at: @arrival(@length()).at, t: 1.0 } } else { none }
}

// From the very end of a piece, a part starts with the next piece that leaves that point.
fn MeasuredCurve.start_of_part(self, place: Place, end: Cut) -> Cut {
  require place.at < @pieces.size, place.is_before(end)
  require @is_closed or end.at < @pieces.size

  claim place.at <= result.at <= end.at
  claim point_at(@pieces[result.at % @pieces.size], result.t)
    == point_at(@pieces[place.at], place.t)

  if place.t != 1.0 { return Cut { at: place.at, t: place.t } }

  for at in place.at + 1..end.at {
    piece = @pieces[at % @pieces.size]
    if not (is_dot(piece) and piece.start == piece.end) { return Cut { at, t: 0.0 } }
  }

  Cut { at: end.at, t: 0.0 }
}

fn MeasuredCurve.pieces_between(self, start: Cut, end: Cut) -> List<Piece> {
  require not @pieces.is_empty(), start.at <= end.at
  require @is_closed or end.at < @pieces.size

  claim result.size == end.at - start.at + 1
  claim is_chain(result, false) and is_run_of(result, @pieces)
  claim result[0].start == point_at(@pieces[start.at % @pieces.size], start.t)

  List.filled_by(end.at - start.at + 1, offset => {
    at = (start.at + offset) % @pieces.size
    from = if offset == 0 { start.t } else { 0.0 }
    to = if start.at + offset == end.at { end.t } else { 1.0 }
    cut(@pieces[at], from, to, @grain(at) / 3.0)
  })
}

// A place that's nearer than this to an end of piece `at` is moved to that end, since rounding
// would turn the handles of a shorter sliver. It's well within the accuracy that's promised. It
// can't depend on the curve's length, or an edit after a pin would change it.
fn MeasuredCurve.grain(self, at: Size) -> F64 {
  require at < @pieces.size

  max(1e-10 * @distances[at + 1], resolution(@pieces[at].start, @pieces[at].end) / 3.0)
}

fn check_pieces(pieces: [Piece], is_closed: Bool) fails MeasureProblem {
  claim succeeds == is_chain(pieces, is_closed)

  for at, piece in pieces {
    if not controls_of(piece).all(point => point.is_finite()) { fail :bad_piece(at) }
    if at > 0 and piece.start != pieces[at - 1].end { fail :gap(at) }
  }

  if is_closed and pieces.last() is some(last) and pieces[0].start != last.end { fail :gap(0) }
}

// Each distance depends only on the pieces before it, so an edit after a pin can't reach it.
fn distances_along(pieces: [Piece]) -> List<F64> fails MeasureProblem {
  claim (succeeds and rises_along(result, pieces)) or fails :too_long
  claim if succeeds { are_tallied(result, pieces) }

  var distances: List<F64> = [0.0], tally = Tally {}
  for at, piece in pieces {
    invariant rises_along(distances, pieces[..at]) and identical(tally.distance, distances[at])
    invariant identical(tally, tally_of(pieces[..at])) and are_tallied(distances, pieces)

    tally = tally.after(piece)
    if not tally.distance.is_finite() { fail :too_long }
    distances.push(tally.distance)
  }

  distances
}

// `carry` is what rounding has left out of the distance. It's added to the next piece, so that it
// can't build up.
type Tally { distance: F64 = 0.0, carry: F64 = 0.0 }

fn Tally.after(self, piece: Piece) -> Tally {
  if is_dot(piece) { return self }
  owed = length_of(piece) + @carry

  // However short the piece is, its two knots get distances of their own.
  distance = max(@distance + owed, @distance.nextafter(F64.infinity()))
  Tally { distance, carry: owed - (distance - @distance) }
}

// A straight piece gets its chord's length, so that a line that's 50 long isn't 49.99999999999999.
fn length_of(piece: Piece) -> F64 {
  length = Motion(piece).length_to(1.0)
  step = trimmed(piece.end - piece.start)
  chord = step.x.hypot(step.y)
  if length <= chord * (1.0 + 1e-14) { chord } else { length }
}
