// The ticket's curves, and a slow way to follow a curve that shares nothing with the package's.
import hobby { Knot, MeasuredCurve, Piece, Point }

import ./helpers { curve, is_near, knots_at }

pub fn point(x: F64, y: F64) -> Point { Point { x, y } }

pub fn piece_of(points: [(F64, F64); 4]) -> Piece {
  [start, start_handle, end_handle, end] = points.map(((x, y)) => point(x, y)) else panic("four")
  Piece { start, start_handle, end_handle, end }
}

// The ticket gives its numbers to four decimal places.
pub fn expect_piece(piece: Piece, points: [(F64, F64); 4]) {
  expected = piece_of(points)
  expect is_near(piece.start, expected.start, 5e-5) and is_near(piece.end, expected.end, 5e-5)
  expect is_near(piece.start_handle, expected.start_handle, 5e-5)
  expect is_near(piece.end_handle, expected.end_handle, 5e-5)
}

pub fn measured(pieces: [Piece], is_closed: Bool = false) -> MeasuredCurve {
  if is_closed { hobby.measure_closed(pieces) } else { hobby.measure_open(pieces) }
}

pub fn bent_line() -> List<Piece> {
  hobby.open_curve([Knot(0, 0), Knot(30, 40).corner(), Knot(30, 100)])
}

pub fn spiral() -> List<Piece> {
  curve(knots_at([(0.0, 0.0), (60.0, 40.0), (40.0, 90.0), (10.0, 70.0), (30.0, 50.0)]), false)
}

pub fn ring() -> List<Piece> {
  hobby.closed_curve([Knot(100, 0), Knot(0, 100), Knot(-100, 0), Knot(0, -100)])
}

pub fn racetrack() -> List<Piece> {
  hobby.closed_curve([Knot(0, 0).straight(), Knot(100, 0), Knot(100, 60).straight(), Knot(0, 60)])
}

pub fn two_repeats() -> List<Piece> {
  hobby.open_curve([Knot(0, 0), Knot(100, 0), Knot(100, 0), Knot(100, 50), Knot(100, 50)])
}

pub fn doubling_back() -> List<Piece> {
  hobby.open_curve([Knot(0, 0).pinned(-1, 0), Knot(100, 0).pinned(-1, 0)])
}

pub fn teardrop() -> List<Piece> {
  hobby.open_curve([Knot(0, 0).pinned(1, 1), Knot(0, 80), Knot(0, 0).pinned(1, -1)])
}

// A generated piece on a small grid, where cusps and handles on their endpoints are common.
pub type GridPiece = [(Cell, Cell); 4]

pub type Cell = Int where -3 <= it <= 3

pub fn piece_on(grid: GridPiece) -> Piece {
  [a, b, c, d] = grid.map(((x, y)) => (F64(x), F64(y))) else panic("four")
  piece_of([a, b, c, d])
}

pub fn moved(piece: Piece, change: fn(Point) -> Point) -> Piece {
  Piece {
    start: change(piece.start),
    start_handle: change(piece.start_handle),
    end_handle: change(piece.end_handle),
    end: change(piece.end),
  }
}

fn halves(piece: Piece) -> (Piece, Piece) {
  a = (piece.start + piece.start_handle) / 2.0
  b = (piece.start_handle + piece.end_handle) / 2.0
  c = (piece.end_handle + piece.end) / 2.0
  (ab, bc) = ((a + b) / 2.0, (b + c) / 2.0)
  middle = (ab + bc) / 2.0
  (
    Piece { start: piece.start, start_handle: a, end_handle: ab, end: middle },
    Piece { start: middle, start_handle: bc, end_handle: c, end: piece.end },
  )
}

// A piece is longer than its chord and shorter than its control polygon, and the mean of the two
// closes in on it quickly as it's halved (Gravesen's method). That takes a few halvings even if
// it's nearly straight, since its control points may be far from evenly spaced.
pub fn traced_length(piece: Piece, halvings: Int = 0) -> F64 {
  chord = (piece.end - piece.start).length()
  polygon = (piece.start_handle - piece.start).length()
    + (piece.end_handle - piece.start_handle).length()
    + (piece.end - piece.end_handle).length()

  if halvings >= 9 and polygon - chord <= 1e-7 * chord + 1e-14 { return (chord + polygon) / 2.0 }

  // Moved to the origin, a short piece isn't lost in the rounding of its coordinates.
  (left, right) = halves(moved(piece, p => p - piece.start))
  traced_length(left, halvings + 1) + traced_length(right, halvings + 1)
}

fn traced_point_in(piece: Piece, distance: F64) -> Point {
  var rest = piece, remaining = distance
  for halvings in 1..=42 {
    (left, right) = halves(rest)
    length = traced_length(left, halvings)
    rest = if remaining < length { left } else { right }
    if remaining >= length { remaining -= length }
  }

  rest.start
}

pub fn traced_point(pieces: [Piece], distance: F64) -> Point {
  var remaining = distance
  for piece in pieces {
    length = traced_length(piece)
    if remaining < length { return traced_point_in(piece, remaining) }
    remaining -= length
  }

  pieces[pieces.size - 1].end
}

// A generated share of a length, from 0 to 1.
pub fn share_of(pick: u8) -> F64 { F64(Int(pick) * 101 % 256) / 255.0 }
