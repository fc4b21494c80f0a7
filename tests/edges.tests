// Curves that run along a node's edge. Each is laid out beside the origin, and then put anywhere.
import hobby { Node, Piece, Point }

import ./helpers { is_near }
import ./tracing { measured, moved, piece_of, point }

// A way to mirror, move and scale a drawing, and which way its curve goes.
data Placing {
  swaps_axes: Bool,
  flips_x: Bool,
  flips_y: Bool,
  shift_x: Shift,
  shift_y: Shift,
  zoom: Zoom,
  is_backward: Bool,
}

table Shift | amount: F64 {
  stay      | 0.0
  hair      | 1e-9
  little    | 0.3
  some_way  | -100.0
  far       | 1e5
}

table Zoom | exponent: Int {
  plain    | 0
  tiny     | -900
  huge     | 900
}

fn Placing.scale(self) -> F64 { F64(1).ldexp(@zoom.exponent) }

fn Placing.shift(self) -> Point { point(@shift_x.amount, @shift_y.amount) }

fn Placing.put(self, at: Point) -> Point {
  Point { x, y } = at + @shift()
  flipped = point(if @flips_x { -x } else { x }, if @flips_y { -y } else { y })
  (if @swaps_axes { point(flipped.y, flipped.x) } else { flipped }) * @scale()
}

fn Placing.put_node(self, node: Node) -> Node {
  match node {
    :circle(center, radius) => :circle(@put(center), radius * @scale())
    :box(least, greatest) => :box(@put(least).min(@put(greatest)), @put(least).max(@put(greatest)))
  }
}

fn backward(pieces: [Piece]) -> List<Piece> {
  pieces.reversed().map(piece => Piece {
    start: piece.end,
    start_handle: piece.end_handle,
    end_handle: piece.start_handle,
    end: piece.start,
  })
}

// Returns the part that's left between the nodes, in the order of the pieces that were given.
fn Placing.between(self, pieces: [Piece], start: Node?, end: Node? = none) -> List<Piece> {
  placed = pieces.map(piece => moved(piece, at => @put(at)))
  (first, last) = (start.map(node => @put_node(node)), end.map(node => @put_node(node)))
  if @is_backward {
    backward(measured(backward(placed)).between(last, first))
  } else {
    measured(placed).between(first, last)
  }
}

fn Placing.expect_start(self, part: [Piece], start: Point) {
  expect not part.is_empty() and is_near(part[0].start, @put(start), 1e-9 * @scale())
}

// Returns a piece that goes up the y axis from 0 to 100. Its two handles and its end are off that
// axis by these shares of the largest coordinate that it will have.
fn Placing.upright(self, first: F64, second: F64, end: F64) -> Piece {
  largest = max(@shift().max_abs_component(), (@shift() + point(0, 100)).max_abs_component())
  piece_of([(0.0, 0.0), (first * largest, 20.0), (second * largest, 70.0), (end * largest, 100.0)])
}

// A share of a coordinate that rounding could account for.
fn noise(pick: i8) -> F64 { 7e-16 * F64(Int(pick) * 101 % 128) / 128.0 }

// The y axis is this box's side.
fn box_up_to(top: F64) -> Node { hobby.box(-40, -15, 0, top) }

test "a curve that's on a side but for rounding goes on to the next side" (
  placing: Placing,
  picks: [i8; 3],
  height: u8,
) {
  piece = placing.upright(noise(picks[0]), noise(picks[1]), noise(picks[2]))
  top = 1.0 + F64(height) / 3.0
  placing.expect_start(placing.between([piece], box_up_to(top)), point(0, top))
}

test "a curve that drifts off a side only beyond the box is cut at the next side" (
  placing: Placing,
  picks: [i8; 2],
) {
  piece = placing.upright(noise(picks[0]), noise(picks[1]), each(3e-15, 5e-14))
  placing.expect_start(placing.between([piece], box_up_to(10)), point(0, 10))
}

test "a curve that's on a side but for rounding, to its very end, leaves nothing" (
  placing: Placing,
  picks: [i8; 3],
) {
  piece = placing.upright(noise(picks[0]), noise(picks[1]), noise(picks[2]))
  expect placing.between([piece], box_up_to(200)).is_empty()
}

test "a curve that passes a side by more than rounding has left, though it comes back" (
  placing: Placing,
) {
  piece = placing.upright(each(1e-14, 1e-11, 1e-6), 0, 0)
  placing.expect_start(placing.between([piece], box_up_to(each(50.0, 200.0))), point(0, 0))
}

test "a knot that's past a side has left, however little" (placing: Placing) {
  piece = placing.upright(0, 0, 5e-16)
  onward = piece_of([(piece.end.x, 100.0), (-10.0, 100.0), (-20.0, 100.0), (-30.0, 100.0)])
  part = placing.between([piece, onward], box_up_to(200))
  expect part == [moved(onward, at => placing.put(at))]
}
