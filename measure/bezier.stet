// The geometry of one cubic Bézier piece. Its parameter `t` goes from 0 at the start to 1 at the
// end.
import ../hobby { Piece }
import ../solver/plane { Point, coincide }

// The ends alone don't say, since a part of one piece can be a loop.
pub fn is_dot(piece: Piece) -> Bool {
  coincide(piece.start, piece.end)
    and piece.start_handle == piece.start
    and piece.end_handle == piece.end
}

pub fn controls_of(piece: Piece) -> [Point; 4] {
  [piece.start, piece.start_handle, piece.end_handle, piece.end]
}

pub fn point_at(piece: Piece, t: F64) -> Point { blossom(piece, t, t, t) }

// De Casteljau's construction, with a separate parameter for each of its three rounds.
fn blossom(piece: Piece, t: F64, u: F64, v: F64) -> Point {
  a = mix(piece.start, piece.start_handle, t)
  b = mix(piece.start_handle, piece.end_handle, t)
  c = mix(piece.end_handle, piece.end, t)
  mix(mix(a, b, u), mix(b, c, u), v)
}

// Unlike `Vec2.mix`, this is exact at both ends, and can't overflow.
fn mix(from: Point, to: Point, t: F64) -> Point {
  if t <= 0.0 { return from }
  if t >= 1.0 { return to }
  Point { x: mix_coordinate(from.x, to.x, t), y: mix_coordinate(from.y, to.y, t) }
}

// The first form keeps a level line exactly level. The step only overflows if the signs differ, and
// then the second form can't.
fn mix_coordinate(from: F64, to: F64, t: F64) -> F64 {
  step = to - from
  if step.is_finite() { from + step * t } else { from * (1.0 - t) + to * t }
}
