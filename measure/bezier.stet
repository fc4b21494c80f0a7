// The geometry of one cubic Bézier piece. Its parameter `t` goes from 0 at the start to 1 at the
// end.
import ../hobby { Piece }
import ../solver/plane { Point, coincide }

// The ends alone don't say, since a part of one piece can be a loop.
pub fn is_dot(piece: Piece) -> Bool {
  coincide(piece.start, piece.end)
    and piece.start_handle == piece.start
    and piece.end_handle == piece.end
}

pub fn controls_of(piece: Piece) -> [Point; 4] {
  [piece.start, piece.start_handle, piece.end_handle, piece.end]
}
