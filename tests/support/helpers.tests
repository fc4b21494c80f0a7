// Makes and compares points and pieces.
import hobby { Knot, MeasuredCurve, Piece, Point }

pub fn point(x: F64, y: F64) -> Point { Point { x, y } }

pub fn knots_at(points: [(F64, F64)]) -> List<Knot> { points.map(((x, y)) => Knot(x, y)) }

pub fn piece_of(points: [(F64, F64); 4]) -> Piece {
  [start, start_handle, end_handle, end] = points.map(((x, y)) => point(x, y)) else panic("four")
  Piece { start, start_handle, end_handle, end }
}

// With one point, it's the piece that stays there.
pub fn repeat_piece(start: Point, second_copy: Point? = none) -> Piece {
  end = second_copy else start
  Piece { start, start_handle: start, end_handle: end, end }
}

pub fn moved(piece: Piece, change: fn(Point) -> Point) -> Piece {
  Piece {
    start: change(piece.start),
    start_handle: change(piece.start_handle),
    end_handle: change(piece.end_handle),
    end: change(piece.end),
  }
}

pub fn curve(knots: [Knot], is_closed: Bool) -> List<Piece> {
  if is_closed { hobby.closed_curve(knots) } else { hobby.open_curve(knots) }
}

// Returns the lines from each point to the next.
pub fn polyline(points: [(F64, F64)], is_closed: Bool = false) -> List<Piece> {
  curve(knots_at(points).map(knot => knot.corner()), is_closed)
}

pub fn measured(pieces: [Piece], is_closed: Bool = false) -> MeasuredCurve {
  if is_closed { hobby.measure_closed(pieces) } else { hobby.measure_open(pieces) }
}

pub fn handles_of(pieces: [Piece]) -> List<[F64; 4]> {
  pieces.map(p => [p.start_handle.x, p.start_handle.y, p.end_handle.x, p.end_handle.y])
}

pub fn unit(vector: Point) -> Point {
  (vector / vector.max_abs_component()).normalize() else panic("a handle is on its endpoint")
}

pub fn leaving(piece: Piece) -> Point { unit(piece.start_handle - piece.start) }
pub fn arriving(piece: Piece) -> Point { unit(piece.end - piece.end_handle) }

pub fn is_near(a: Point, b: Point, tolerance: F64) -> Bool {
  a.x.is_near(b.x, tolerance) and a.y.is_near(b.y, tolerance)
}

// The rule for a repeat, as README.md words it.
pub fn is_repeat(a: Point, b: Point) -> Bool {
  largest = [a.x, a.y, b.x, b.y].map(part => part.abs()).max() else panic("there are four")
  a == b or [a.x - b.x, a.y - b.y].all(gap => gap.abs() < 1e-12 * largest)
}

// This ignores the handles, so that a test can check where they are.
pub fn ends_are_a_repeat(piece: Piece) -> Bool { is_repeat(piece.start, piece.end) }

// A loop that's cut out of one piece isn't a repeat's piece, though its ends are a repeat.
pub fn is_repeat_piece(piece: Piece) -> Bool {
  ends_are_a_repeat(piece) and piece == repeat_piece(piece.start, piece.end)
}

// Each row has the x and y of a piece's first handle, and then of its second.
pub fn expect_handles(pieces: [Piece], expected: [[F64; 4]], tolerance: F64) {
  expect pieces.size == expected.size
  for at, row in expected {
    expect is_near(pieces[at].start_handle, Point { x: row[0], y: row[1] }, tolerance)
    expect is_near(pieces[at].end_handle, Point { x: row[2], y: row[3] }, tolerance)
  }
}

// The expected points are written to four decimal places.
pub fn expect_piece(piece: Piece, points: [(F64, F64); 4]) {
  expected = piece_of(points)
  expect is_near(piece.start, expected.start, 5e-5) and is_near(piece.end, expected.end, 5e-5)
  expect is_near(piece.start_handle, expected.start_handle, 5e-5)
  expect is_near(piece.end_handle, expected.end_handle, 5e-5)
}

pub fn expect_ends(part: [Piece], start: Point, end: Point, tolerance: F64) {
  expect is_near(part[0].start, start, tolerance)
    and is_near(part[part.size - 1].end, end, tolerance)
}

pub fn expect_line(part: [Piece], start: Point, end: Point) {
  expect part.size == 1 and measured(part).length().is_near((end - start).length(), 1e-9)
  expect_ends(part, start, end, 1e-9)
}

pub fn expect_pins_followed(knots: [Knot], is_closed: Bool, tolerance: F64) {
  for at, piece in curve(knots, is_closed) {
    if ends_are_a_repeat(piece) { continue }
    if knots[at].join is :pinned(pin) { expect is_near(leaving(piece), unit(pin), tolerance) }
    if knots[(at + 1) % knots.size].join is :pinned(pin) {
      expect is_near(arriving(piece), unit(pin), tolerance)
    }
  }
}
