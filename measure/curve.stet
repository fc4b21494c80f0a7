// A curve whose knots' distances are known.
import ../hobby { MeasureProblem, Piece, Spot }
import ../solver/plane { resolution }
import ./bezier { controls_of, is_dot, point_at }
import ./motion { Motion }

// `distances` has the distance at which each piece starts, and then the length. Only a repeat's
// piece starts and ends at the same distance.
pub type MeasuredCurve { pieces: List<Piece>, distances: List<F64>, is_closed: Bool }
  where distances.size == pieces.size + 1

pub fn measure(take pieces: List<Piece>, is_closed: Bool) -> MeasuredCurve fails MeasureProblem {
  check_pieces(pieces, is_closed)
  distances = distances_along(pieces)
  MeasuredCurve { pieces, distances, is_closed }
}

pub fn MeasuredCurve.length(self) -> F64 { @distances[@pieces.size] }

// Returns each knot's distance along the curve from its start. A closed curve's first knot is
// listed once, at 0.
pub fn MeasuredCurve.knot_distances(self) -> [F64] {
  if @is_closed or @pieces.is_empty() { @distances[..@pieces.size] } else { @distances[..] }
}

// Returns the point and the direction at this distance. At a corner or a repeat, they're the ones
// with which the curve leaves, and at an open curve's end, the ones with which it arrives. On an
// open curve, a distance beyond an end counts as that end. On a closed one, distances wrap round.
pub fn MeasuredCurve.spot(self, distance: F64) -> Spot fails MeasureProblem {
  if not distance.is_finite() { fail :not_finite }
  if @pieces.is_empty() { fail :no_knots }
  if @length() == 0.0 { return Spot { point: @pieces[0].start, direction: none } }

  place = @locate(@in_range(distance))
  piece = @pieces[place.at]
  Spot { point: point_at(piece, place.t), direction: Motion(piece).direction_at(place.true_t) }
}

// A place on piece `at`, which isn't a repeat's. `t` is `true_t`, or 0 or 1 if that's very near.
type Place { at: Size, t: F64, true_t: F64 }

fn MeasuredCurve.in_range(self, distance: F64) -> F64 {
  if @is_closed { distance.floor_mod(@length()) } else { distance.clamp(0.0, @length()) }
}

// The distance has to be in range, and the length more than 0.
fn MeasuredCurve.locate(self, distance: F64) -> Place {
  if distance == @length() { return @arrival(distance) }

  at = @distances.partition_point(start => start <= distance) - 1
  (behind, ahead) = (distance - @distances[at], @distances[at + 1] - distance)
  if behind == 0.0 { return Place { at, t: 0.0, true_t: 0.0 } }

  true_t = Motion(@pieces[at]).t_at(behind)
  t = if min(behind, ahead) >= @grain(at) { true_t } else if behind <= ahead { 0.0 } else { 1.0 }
  Place { at, t, true_t }
}

// Returns where the curve arrives at the knots that have this distance, which is more than 0.
fn MeasuredCurve.arrival(self, distance: F64) -> Place {
  Place { at: @distances.partition_point(start => start < distance) - 1, t: 1.0, true_t: 1.0 }
}

// A place that's nearer than this to an end of piece `at` is moved to that end, since rounding
// would turn the handles of a shorter sliver. It's well within the accuracy that's promised. It
// can't depend on the curve's length, or an edit after a pin would change it.
fn MeasuredCurve.grain(self, at: Size) -> F64 {
  max(1e-10 * @distances[at + 1], resolution(@pieces[at].start, @pieces[at].end) / 3.0)
}

fn check_pieces(pieces: [Piece], is_closed: Bool) fails MeasureProblem {
  for at, piece in pieces {
    if not controls_of(piece).all(point => point.is_finite()) { fail :bad_piece(at) }
    if at > 0 and piece.start != pieces[at - 1].end { fail :gap(at) }
  }

  if is_closed and pieces.last() is some(last) and pieces[0].start != last.end { fail :gap(0) }
}

// Each distance depends only on the pieces before it, so an edit after a pin can't reach it.
fn distances_along(pieces: [Piece]) -> List<F64> fails MeasureProblem {
  claim if succeeds { result.size == pieces.size + 1 }

  var distances: List<F64> = [0.0], distance = 0.0

  // What rounding has left out so far. It's added to the next piece, so that it can't build up.
  var carry = 0.0
  for piece in pieces {
    if not is_dot(piece) {
      owed = length_of(piece) + carry

      // However short the piece is, its two knots get distances of their own.
      next = max(distance + owed, distance.nextafter(F64.infinity()))
      if not next.is_finite() { fail :too_long }
      carry = owed - (next - distance)
      distance = next
    }

    distances.push(distance)
  }

  distances
}

// A straight piece gets its chord's length, so that a line that's 50 long isn't 49.99999999999999.
fn length_of(piece: Piece) -> F64 {
  length = Motion(piece).length_to(1.0)
  chord = (piece.end.x - piece.start.x).hypot(piece.end.y - piece.start.y)
  if length <= chord * (1.0 + 1e-14) { chord } else { length }
}
