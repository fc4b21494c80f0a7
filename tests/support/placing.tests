// Puts a drawing anywhere, so that a test can lay it out beside the origin.
import hobby { Node, Piece, Point }

import ./helpers { measured, moved, point }

// A way to mirror, move and scale a drawing, and which way its curve goes.
pub data Placing {
  swaps_axes: Bool,
  flips_x: Bool,
  flips_y: Bool,
  shift_x: Shift,
  shift_y: Shift,
  zoom: Zoom,
  is_backward: Bool,
}

pub table Shift | amount: F64 {
  stay          | 0.0
  hair          | 1e-9
  little        | 0.3
  some_way      | -100.0
  far           | 1e5
}

pub table Zoom | exponent: Int {
  plain        | 0
  tiny         | -900
  huge         | 900
}

pub fn Placing.scale(self) -> F64 { F64(1).ldexp(@zoom.exponent) }

pub fn Placing.shift(self) -> Point { point(@shift_x.amount, @shift_y.amount) }

pub fn Placing.put(self, at: Point) -> Point {
  Point { x, y } = at + @shift()
  flipped = point(if @flips_x { -x } else { x }, if @flips_y { -y } else { y })
  (if @swaps_axes { point(flipped.y, flipped.x) } else { flipped }) * @scale()
}

fn Placing.put_node(self, node: Node) -> Node {
  match node {
    :circle(center, radius) => :circle(@put(center), radius * @scale())
    :box(least, greatest) => :box(@put(least).min(@put(greatest)), @put(least).max(@put(greatest)))
  }
}

fn backward(pieces: [Piece]) -> List<Piece> {
  pieces.reversed().map(piece => Piece {
    start: piece.end,
    start_handle: piece.end_handle,
    end_handle: piece.start_handle,
    end: piece.start,
  })
}

// Returns the part that's left between the nodes, in the order of the pieces that were given.
pub fn Placing.between(self, pieces: [Piece], start: Node?, end: Node? = none) -> List<Piece> {
  placed = pieces.map(piece => moved(piece, at => @put(at)))
  (first, last) = (start.map(node => @put_node(node)), end.map(node => @put_node(node)))
  if @is_backward {
    backward(measured(backward(placed)).between(last, first))
  } else {
    measured(placed).between(first, last)
  }
}
