// The types of generated inputs, and the knots, pieces and numbers that they stand for.
import hobby { Knot, Piece, Point }

import ./helpers { piece_of }

pub type Sketch = List<SketchedKnot> where it.size <= 14

// A generated knot. It's on a small grid, so that repeats, U-turns and points in a row are common.
pub data SketchedKnot {
  x: i8,
  y: i8,
  kind_roll: Roll,
  pin: (i8, i8),
  tension: u8,
  straight_roll: Roll,
}

// A roll of a die with ten sides. Most rolls give a smooth knot with no straight mark, so that long
// runs are common too.
pub type Roll = Int where 0 <= it <= 9

type Kind = smooth | corner | pinned | repeat

table kind_of(roll: Roll) -> Kind {
  3      => :corner
  4 or 5 => :pinned
  6      => :repeat
  else   => :smooth
}

fn is_marked_straight(roll: Roll) -> Bool { roll is 2 | 7 }

// Returns it as a smooth knot, whatever kind was rolled.
pub fn SketchedKnot.smooth(self) -> Knot {
  knot = Knot(F64(@x), F64(@y)).with_tension(0.75 + F64(@tension) / 16.0)
  if is_marked_straight(@straight_roll) { knot.straight() } else { knot }
}

// Returns it as a pinned knot, whatever kind was rolled, or none if its pin has no direction.
pub fn SketchedKnot.pinned(self) -> Knot? {
  if @pin == (0, 0) { none } else { @smooth().pinned(F64(@pin.0), F64(@pin.1)) }
}

pub fn knots_of(sketch: [SketchedKnot]) -> List<Knot> {
  var knots = List<Knot>()
  for sketched in sketch {
    knot = sketched.smooth()
    knots.push(match kind_of(sketched.kind_roll) {
      :smooth => knot
      :corner => knot.corner()
      :pinned => sketched.pinned() else knot
      :repeat => Knot { ..knot, point: knots.last()?.point else knot.point }
    })
  }

  knots
}

// A generated piece on a small grid, where cusps and handles on their endpoints are common.
pub type GridPiece = [(Cell, Cell); 4]

pub type Cell = Int where -3 <= it <= 3

pub fn piece_on(grid: GridPiece) -> Piece {
  [a, b, c, d] = grid.map(((x, y)) => (F64(x), F64(y))) else panic("four")
  piece_of([a, b, c, d])
}

// A generated share of a length, from 0 to 1.
pub fn share_of(pick: u8) -> F64 { F64(Int(pick) * 101 % 256) / 255.0 }

// A step from a point, which is from about 1e-9 of its coordinates down to less than one float.
pub data ShortStep { x: i8, y: i8, halvings: Halvings }

pub type Halvings = Int where 36 <= it <= 56

pub fn ShortStep.after(self, point: Point) -> Point {
  point + Point { x: F64(@x), y: F64(@y) } * point.max_abs_component().ldexp(-@halvings)
}

pub type Doublings = Int where 0 <= it <= 60

// How near to a knot a cut is, as a power of two times the curve's length.
pub type Nearness = Int where 0 <= it <= 45
