// The geometry of one cubic Bézier piece. Its parameter `t` goes from 0 at the start to 1 at the
// end.
import ../hobby { Piece }
import ../solver/plane { Point, coincide, resolution }
import ./trim { trimmed }

// The ends alone don't say, since a part of one piece can be a loop.
pub fn is_dot(piece: Piece) -> Bool {
  claim result == piece.is_dot()

  coincide(piece.start, piece.end)
    and piece.start_handle == piece.start
    and piece.end_handle == piece.end
}

pub fn controls_of(piece: Piece) -> [Point; 4] {
  [piece.start, piece.start_handle, piece.end_handle, piece.end]
}

pub fn reversed(piece: Piece) -> Piece {
  Piece {
    start: piece.end,
    start_handle: piece.end_handle,
    end_handle: piece.start_handle,
    end: piece.start,
  }
}

pub fn point_at(piece: Piece, t: F64) -> Point {
  claim if piece.is_finite() { result.is_finite() }
  claim if t == 0.0 { identical(result, piece.start) }
  claim if t == 1.0 { identical(result, piece.end) }

  blossom(piece, t, t, t)
}

pub fn dot_at(point: Point) -> Piece {
  Piece { start: point, start_handle: point, end_handle: point, end: point }
}

// Returns the piece from one `t` to another. At an end that isn't cut, the handle stays on its
// line, and isn't brought closer than `shortest`, where rounding would turn it and make a kink.
pub fn cut(piece: Piece, from: F64, to: F64, shortest: F64) -> Piece {
  claim if piece.is_finite() { result.is_finite() }
  claim identical(result.start, point_at(piece, from))
    and identical(result.end, point_at(piece, to))
  claim if from == 0.0 and to == 1.0 { identical(result, piece) }

  if from == 0.0 and to == 1.0 { return piece }

  (start, end) = (point_at(piece, from), point_at(piece, to))
  noise = resolution(piece.start, piece.end) / 20.0
  start_handle = if from == 0.0 {
    shortened(start, piece.start_handle, to, shortest)
  } else {
    settled(start, blossom(piece, from, from, to), noise)
  }

  end_handle = if to == 1.0 {
    shortened(end, piece.end_handle, 1.0 - from, shortest)
  } else {
    settled(end, blossom(piece, from, to, to), noise)
  }

  Piece { start, start_handle, end_handle, end }
}

fn shortened(point: Point, handle: Point, share: F64, shortest: F64) -> Point {
  reach = (handle - point).max_abs_component()
  mix(point, handle, if share * reach < shortest { shortest / reach } else { share })
}

// At a cusp, or in a very short part, a handle can be so near that rounding decides where it
// points.
fn settled(point: Point, handle: Point, noise: F64) -> Point {
  if (handle - point).max_abs_component() < noise { point } else { handle }
}

// De Casteljau's construction, with a separate parameter for each of its three rounds.
fn blossom(piece: Piece, t: F64, u: F64, v: F64) -> Point {
  a = mix(piece.start, piece.start_handle, t)
  b = mix(piece.start_handle, piece.end_handle, t)
  c = mix(piece.end_handle, piece.end, t)
  mix(mix(a, b, u), mix(b, c, u), v)
}

// Unlike `Vec2.mix`, this is exact at both ends, and can't overflow.
fn mix(from: Point, to: Point, t: F64) -> Point {
  claim if from.is_finite() and to.is_finite() { result.is_finite() }

  if 0.0 < t < 1.0 {
    step = trimmed(to - from)
    Point { x: mix_coordinate(from.x, to.x, step.x, t), y: mix_coordinate(from.y, to.y, step.y, t) }
  } else if t <= 0.0 {
    from
  } else {
    to
  }
}

// `trimmed_step` is `to - from`, or 0 where `trimmed` has dropped that, so that this gives `from`.
fn mix_coordinate(from: F64, to: F64, trimmed_step: F64, t: F64) -> F64 {
  claim if from.is_finite() and to.is_finite() and 0.0 < t < 1.0 { result.is_finite() }

  // The first form keeps a level line exactly level. The step only overflows if the signs differ,
  // and then the second form can't.
  mixed = if trimmed_step.is_finite() { from + trimmed_step * t } else { from * (1.0 - t) + to * t }

  // The true answer is between the two, so rounding isn't let past either. One comparison orders
  // them, where `min` and `max` would each take several instructions to deal with NaNs.
  if from < to { mixed.clamp(from, to) } else { mixed.clamp(to, from) }
}
