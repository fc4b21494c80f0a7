// The types of generated inputs, and the knots, pieces and numbers that they stand for.
import hobby { Knot, Piece }

import ./helpers { piece_of }

// A generated knot. It's on a small grid, so that repeats, U-turns and points in a row are common.
pub data Mark { x: i8, y: i8, style: Style, pin: (i8, i8), tension: u8, stretch: Style }

// Most marks are smooth, and most stretches aren't straight, so that long runs are common too.
pub type Style = Int where 0 <= it <= 9

pub type Sketch = List<Mark> where it.size <= 14

pub fn knots_of(marks: [Mark]) -> List<Knot> {
  var knots = List<Knot>()
  for mark in marks {
    var knot = Knot(F64(mark.x), F64(mark.y)).with_tension(0.75 + F64(mark.tension) / 16.0)
    if mark.stretch is 2 | 7 { knot = knot.straight() }
    knots.push(match mark.style {
      3 => knot.corner()
      4 | 5 if mark.pin != (0, 0) => knot.pinned(F64(mark.pin.0), F64(mark.pin.1))
      6 => Knot { ..knot, point: knots.last()?.point else knot.point }
      else => knot
    })
  }

  knots
}

// A generated piece on a small grid, where cusps and handles on their endpoints are common.
pub type GridPiece = [(Cell, Cell); 4]

pub type Cell = Int where -3 <= it <= 3

pub fn piece_on(grid: GridPiece) -> Piece {
  [a, b, c, d] = grid.map(((x, y)) => (F64(x), F64(y))) else panic("four")
  piece_of([a, b, c, d])
}

// A generated share of a length, from 0 to 1.
pub fn share_of(pick: u8) -> F64 { F64(Int(pick) * 101 % 256) / 255.0 }
