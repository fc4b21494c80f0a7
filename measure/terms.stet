// The terms in which a measured curve's claims are written. Nothing here is compiled.
part of curve

pub spec fn MeasuredCurve.is_of(self, pieces: [Piece], is_closed: Bool) -> Bool {
  identical(@pieces, pieces) and @is_closed == is_closed
}

// The distances start at 0 and are finite. A repeat's piece adds nothing, and any other adds some.
spec fn rises_along(distances: [F64], pieces: [Piece]) -> Bool {
  distances.size == pieces.size + 1
    and distances[0] == 0.0
    and (every distance in distances { distance.is_finite() })
    and (every at, piece in pieces { (distances[at] == distances[at + 1]) == piece.is_dot() })
    and every later in 0..distances.size {
      every earlier in 0..later { distances[earlier] <= distances[later] }
    }
}

// All but the first and last pieces of the part are the curve's own, in order and bit for bit.
spec fn is_run_of(part: [Piece], pieces: [Piece]) -> Bool {
  pieces.size > 0 and any first: Size { follows_from(part, pieces, first) }
}

spec fn follows_from(part: [Piece], pieces: [Piece], first: Int) -> Bool {
  pieces.size > 0
    and first >= 0
    and every at in 1..part.size - 1 { identical(part[at], pieces[(first + at) % pieces.size]) }
}
