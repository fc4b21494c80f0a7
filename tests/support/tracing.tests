// A slow way to follow a curve that shares nothing with the package's.
import hobby { Piece, Point }

import ./helpers { moved }

fn halves(piece: Piece) -> (Piece, Piece) {
  a = (piece.start + piece.start_handle) / 2.0
  b = (piece.start_handle + piece.end_handle) / 2.0
  c = (piece.end_handle + piece.end) / 2.0
  (ab, bc) = ((a + b) / 2.0, (b + c) / 2.0)
  middle = (ab + bc) / 2.0
  (
    Piece { start: piece.start, start_handle: a, end_handle: ab, end: middle },
    Piece { start: middle, start_handle: bc, end_handle: c, end: piece.end },
  )
}

// A piece is longer than its chord and shorter than its control polygon, and the mean of the two
// closes in on it quickly as it's halved (Gravesen's method). That takes a few halvings even if
// it's nearly straight, since its control points may be far from evenly spaced.
pub fn traced_length(piece: Piece, halvings: Int = 0) -> F64 {
  chord = (piece.end - piece.start).length()
  polygon = (piece.start_handle - piece.start).length()
    + (piece.end_handle - piece.start_handle).length()
    + (piece.end - piece.end_handle).length()

  if halvings >= 9 and polygon - chord <= 1e-7 * chord + 1e-14 { return (chord + polygon) / 2.0 }

  // Moved to the origin, a short piece isn't lost in the rounding of its coordinates.
  (left, right) = halves(moved(piece, p => p - piece.start))
  traced_length(left, halvings + 1) + traced_length(right, halvings + 1)
}

fn traced_point_in(piece: Piece, distance: F64) -> Point {
  var rest = piece, remaining = distance
  for halvings in 1..=42 {
    (left, right) = halves(rest)
    length = traced_length(left, halvings)
    rest = if remaining < length { left } else { right }
    if remaining >= length { remaining -= length }
  }

  rest.start
}

pub fn traced_point(pieces: [Piece], distance: F64) -> Point {
  var remaining = distance
  for piece in pieces {
    length = traced_length(piece)
    if remaining < length { return traced_point_in(piece, remaining) }
    remaining -= length
  }

  pieces[pieces.size - 1].end
}
