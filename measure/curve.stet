// A curve whose knots' distances are known.
import ../hobby { MeasureProblem, Piece }
import ./bezier { controls_of, is_dot }
import ./motion { Motion }

// `distances` has the distance at which each piece starts, and then the length. Only a repeat's
// piece starts and ends at the same distance.
pub type MeasuredCurve { pieces: List<Piece>, distances: List<F64>, is_closed: Bool }
  where distances.size == pieces.size + 1

pub fn measure(take pieces: List<Piece>, is_closed: Bool) -> MeasuredCurve fails MeasureProblem {
  check_pieces(pieces, is_closed)
  distances = distances_along(pieces)
  MeasuredCurve { pieces, distances, is_closed }
}

pub fn MeasuredCurve.length(self) -> F64 { @distances[@pieces.size] }

// Returns each knot's distance along the curve from its start. A closed curve's first knot is
// listed once, at 0.
pub fn MeasuredCurve.knot_distances(self) -> [F64] {
  if @is_closed or @pieces.is_empty() { @distances[..@pieces.size] } else { @distances[..] }
}

fn check_pieces(pieces: [Piece], is_closed: Bool) fails MeasureProblem {
  for at, piece in pieces {
    if not controls_of(piece).all(point => point.is_finite()) { fail :bad_piece(at) }
    if at > 0 and piece.start != pieces[at - 1].end { fail :gap(at) }
  }

  if is_closed and pieces.last() is some(last) and pieces[0].start != last.end { fail :gap(0) }
}

// Each distance depends only on the pieces before it, so an edit after a pin can't reach it.
fn distances_along(pieces: [Piece]) -> List<F64> fails MeasureProblem {
  claim if succeeds { result.size == pieces.size + 1 }

  var distances: List<F64> = [0.0], distance = 0.0

  // What rounding has left out so far. It's added to the next piece, so that it can't build up.
  var carry = 0.0
  for piece in pieces {
    if not is_dot(piece) {
      owed = length_of(piece) + carry

      // However short the piece is, its two knots get distances of their own.
      next = max(distance + owed, distance.nextafter(F64.infinity()))
      if not next.is_finite() { fail :too_long }
      carry = owed - (next - distance)
      distance = next
    }

    distances.push(distance)
  }

  distances
}

// A straight piece gets its chord's length, so that a line that's 50 long isn't 49.99999999999999.
fn length_of(piece: Piece) -> F64 {
  length = Motion(piece).length_to(1.0)
  chord = (piece.end.x - piece.start.x).hypot(piece.end.y - piece.start.y)
  if length <= chord * (1.0 + 1e-14) { chord } else { length }
}
