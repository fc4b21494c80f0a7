// A curve whose knots' distances are known.

part tally, spots, parts, between, locality, terms

import ../hobby { MeasureProblem, Node, Piece, Spot, is_chain }
import ../solver/plane { resolution }
import ./bezier { controls_of, cut, dot_at, is_dot, point_at, reversed }
import ./motion { Motion }
import ./node { check_node, contains, exit_from, off_edge }
import ./polynomial { Crossing }
import ./trim { trimmed }

// `distances` has the distance at which each piece starts, and then the length.
pub type MeasuredCurve { pieces: List<Piece>, distances: List<F64>, is_closed: Bool }
  where distances.size == pieces.size + 1
  claim is_chain(@pieces, @is_closed) and rises_along(@distances, @pieces)
  claim are_tallied(@distances, @pieces)

pub fn measure(take pieces: List<Piece>, is_closed: Bool) -> MeasuredCurve fails MeasureProblem {
  claim if is_chain(old pieces, is_closed) { succeeds or fails :too_long } else { fails }
  claim if succeeds { result.is_of(old pieces, is_closed) }

  check_pieces(pieces, is_closed)
  distances = distances_along(pieces)
  MeasuredCurve { pieces, distances, is_closed }
}

pub fn MeasuredCurve.length(self) -> F64 { @distances[@pieces.size] }

// Returns each knot's distance along the curve from its start. A closed curve's first knot is
// listed once, at 0.
pub fn MeasuredCurve.knot_distances(self) -> [F64] {
  if @is_closed or @pieces.is_empty() { @distances[..@pieces.size] } else { @distances[..] }
}

fn check_pieces(pieces: [Piece], is_closed: Bool) fails MeasureProblem {
  claim succeeds == is_chain(pieces, is_closed)

  for at, piece in pieces {
    if not controls_of(piece).all(point => point.is_finite()) { fail :bad_piece(at) }
    if at > 0 and piece.start != pieces[at - 1].end { fail :gap(at) }
  }

  if is_closed and pieces.last() is some(last) and pieces[0].start != last.end { fail :gap(0) }
}
