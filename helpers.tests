import ./hobby { Knot, Piece, Point }

pub fn knots_at(points: [(F64, F64)]) -> List<Knot> { points.map(((x, y)) => Knot(x, y)) }

pub fn is_near(a: Point, b: Point, tolerance: F64) -> Bool {
  a.x.is_near(b.x, tolerance) and a.y.is_near(b.y, tolerance)
}

// Each row has the x and y of a piece's first handle, and then of its second.
pub fn expect_handles(pieces: [Piece], expected: [[F64; 4]], tolerance: F64) {
  expect pieces.size == expected.size
  for at, row in expected {
    expect is_near(pieces[at].start_handle, Point { x: row[0], y: row[1] }, tolerance)
    expect is_near(pieces[at].end_handle, Point { x: row[2], y: row[3] }, tolerance)
  }
}
