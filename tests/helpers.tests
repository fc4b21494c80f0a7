import hobby { Knot, Piece, Point }

pub fn knots_at(points: [(F64, F64)]) -> List<Knot> { points.map(((x, y)) => Knot(x, y)) }

pub fn is_near(a: Point, b: Point, tolerance: F64) -> Bool {
  a.x.is_near(b.x, tolerance) and a.y.is_near(b.y, tolerance)
}

// The rule for a repeat, as README.md words it.
pub fn is_repeat(a: Point, b: Point) -> Bool {
  largest = [a.x, a.y, b.x, b.y].map(part => part.abs()).max() else panic("there are four")
  a == b or [a.x - b.x, a.y - b.y].all(gap => gap.abs() < 1e-12 * largest)
}

// Each row has the x and y of a piece's first handle, and then of its second.
pub fn expect_handles(pieces: [Piece], expected: [[F64; 4]], tolerance: F64) {
  expect pieces.size == expected.size
  for at, row in expected {
    expect is_near(pieces[at].start_handle, Point { x: row[0], y: row[1] }, tolerance)
    expect is_near(pieces[at].end_handle, Point { x: row[2], y: row[3] }, tolerance)
  }
}

// A generated knot. It's on a small grid, so that repeats, U-turns and points in a row are common.
pub data Mark { x: i8, y: i8, style: Style, pin: (i8, i8), tension: u8, stretch: Style }

// Most marks are smooth, and most stretches aren't straight, so that long runs are common too.
pub type Style = Int where 0 <= it <= 9

pub type Sketch = List<Mark> where it.size <= 14

pub fn knots_of(marks: [Mark]) -> List<Knot> {
  var knots = List<Knot>()
  for mark in marks {
    var knot = Knot(F64(mark.x), F64(mark.y)).with_tension(0.75 + F64(mark.tension) / 16.0)
    if mark.stretch is 2 | 7 { knot = knot.straight() }
    knots.push(match mark.style {
      3 => knot.corner()
      4 | 5 if mark.pin != (0, 0) => knot.pinned(F64(mark.pin.0), F64(mark.pin.1))
      6 => Knot { ..knot, point: knots.last()?.point else knot.point }
      else => knot
    })
  }

  knots
}

pub fn curve(knots: [Knot], is_closed: Bool) -> List<Piece> {
  if is_closed { hobby.closed_curve(knots) } else { hobby.open_curve(knots) }
}
