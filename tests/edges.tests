// Curves that run along a node's edge, or pass between nodes that touch. Each is laid out beside
// the origin, and then put anywhere.
import hobby { Node, Piece, Point }

import ./support/generated { share_of }
import ./support/helpers { is_near, measured, moved, piece_of, point, polyline }

// A way to mirror, move and scale a drawing, and which way its curve goes.
data Placing {
  swaps_axes: Bool,
  flips_x: Bool,
  flips_y: Bool,
  shift_x: Shift,
  shift_y: Shift,
  zoom: Zoom,
  is_backward: Bool,
}

table Shift | amount: F64 {
  stay      | 0.0
  hair      | 1e-9
  little    | 0.3
  some_way  | -100.0
  far       | 1e5
}

table Zoom | exponent: Int {
  plain    | 0
  tiny     | -900
  huge     | 900
}

fn Placing.scale(self) -> F64 { F64(1).ldexp(@zoom.exponent) }

fn Placing.shift(self) -> Point { point(@shift_x.amount, @shift_y.amount) }

fn Placing.put(self, at: Point) -> Point {
  Point { x, y } = at + @shift()
  flipped = point(if @flips_x { -x } else { x }, if @flips_y { -y } else { y })
  (if @swaps_axes { point(flipped.y, flipped.x) } else { flipped }) * @scale()
}

fn Placing.put_node(self, node: Node) -> Node {
  match node {
    :circle(center, radius) => :circle(@put(center), radius * @scale())
    :box(least, greatest) => :box(@put(least).min(@put(greatest)), @put(least).max(@put(greatest)))
  }
}

fn backward(pieces: [Piece]) -> List<Piece> {
  pieces.reversed().map(piece => Piece {
    start: piece.end,
    start_handle: piece.end_handle,
    end_handle: piece.start_handle,
    end: piece.start,
  })
}

// Returns the part that's left between the nodes, in the order of the pieces that were given.
fn Placing.between(self, pieces: [Piece], start: Node?, end: Node? = none) -> List<Piece> {
  placed = pieces.map(piece => moved(piece, at => @put(at)))
  (first, last) = (start.map(node => @put_node(node)), end.map(node => @put_node(node)))
  if @is_backward {
    backward(measured(backward(placed)).between(last, first))
  } else {
    measured(placed).between(first, last)
  }
}

fn Placing.expect_start(self, part: [Piece], start: Point) {
  expect not part.is_empty() and is_near(part[0].start, @put(start), 1e-9 * @scale())
}

// Returns a piece that goes up the y axis from 0 to 100. Its two handles and its end are off that
// axis by these shares of the largest coordinate that it will have.
fn Placing.upright(self, first: F64, second: F64, end: F64) -> Piece {
  largest = max(@shift().max_abs_component(), (@shift() + point(0, 100)).max_abs_component())
  piece_of([(0.0, 0.0), (first * largest, 20.0), (second * largest, 70.0), (end * largest, 100.0)])
}

// A share of a coordinate that rounding could account for.
fn noise(pick: i8) -> F64 { 7e-16 * F64(Int(pick) * 101 % 128) / 128.0 }

// The y axis is this box's side.
fn box_up_to(top: F64) -> Node { hobby.box(-40, -15, 0, top) }

test "a curve that's on a side but for rounding goes on to the next side" (
  placing: Placing,
  picks: [i8; 3],
  height: u8,
) {
  piece = placing.upright(noise(picks[0]), noise(picks[1]), noise(picks[2]))
  top = 1.0 + F64(height) / 3.0
  placing.expect_start(placing.between([piece], box_up_to(top)), point(0, top))
}

test "a curve that drifts off a side only beyond the box is cut at the next side" (
  placing: Placing,
  picks: [i8; 2],
) {
  piece = placing.upright(noise(picks[0]), noise(picks[1]), each(3e-15, 5e-14))
  placing.expect_start(placing.between([piece], box_up_to(10)), point(0, 10))
}

test "a curve that's on a side but for rounding, to its very end, leaves nothing" (
  placing: Placing,
  picks: [i8; 3],
) {
  piece = placing.upright(noise(picks[0]), noise(picks[1]), noise(picks[2]))
  expect placing.between([piece], box_up_to(200)).is_empty()
}

test "a curve that passes a side by more than rounding has left, though it comes back" (
  placing: Placing,
) {
  piece = placing.upright(each(1e-14, 1e-11, 1e-6), 0, 0)
  placing.expect_start(placing.between([piece], box_up_to(each(50.0, 200.0))), point(0, 0))
}

test "a knot that's past a side has left, however little" (placing: Placing) {
  piece = placing.upright(0, 0, 5e-16)
  onward = piece_of([(piece.end.x, 100.0), (-10.0, 100.0), (-20.0, 100.0), (-30.0, 100.0)])
  part = placing.between([piece, onward], box_up_to(200))
  expect part == [moved(onward, at => placing.put(at))]
}

// Two nodes that touch at the origin, and a line that goes from one into the other there. It has a
// knot 10 before that point and 10 after it, and maybe others near it.
data Link { start: Body, end: Body, slant: Slant, lean: u8, stops: Stops }

// A node's kind, and how many powers of ten it is larger than it has to be.
data Body { is_round: Bool, size: Digits }

type Digits = Int where 0 <= it <= 13

// The angle between the line and the nodes' common tangent is 1.5 over ten to this power.
type Slant = Int where 0 <= it <= 5

// Each is a knot that's ten to the minus this power from the origin, on the side of its sign.
type Stops = List<Stop> where it.size <= 4

type Stop = Int where -17 <= it <= 17

fn unit_at(angle: F64) -> Point { point(angle.cos(), angle.sin()) }

fn Link.angle(self) -> F64 { 1.5 / F64(10).powi(@slant) }

// How far the tangent is turned back from the x axis. The line has to go in at a box's corner.
fn Link.turn(self) -> F64 {
  (if @start.is_round and @end.is_round { 7.0 } else { 0.9 * @angle() }) * share_of(@lean)
}

fn Link.heading(self) -> Point { unit_at(@angle() - @turn()) }

// A circle that's any larger wouldn't be known well enough to hold the line's end.
fn Link.reach(self, body: Body) -> F64 {
  12.0 / @angle() * F64(10).powi(min(body.size, 13 - 2 * @slant))
}

// `side` is -1 for the start's node and 1 for the end's, and `gap` moves it along the line.
fn Link.node(self, body: Body, side: F64, gap: F64 = 0.0) -> Node {
  (contact, reach) = (@heading() * gap, side * @reach(body))
  if body.is_round {
    return :circle(contact + unit_at(-@turn()).perpendicular() * reach, reach.abs())
  }

  // With no turn, a box touches along a side, and otherwise at a corner.
  near = if @lean == 0 { contact - point(reach, 0) } else { contact }
  far = contact + point(side, side) * 12.0 + point(reach, reach)
  :box(near.min(far), near.max(far))
}

fn Link.pieces(self) -> List<Piece> {
  stops = @stops.map(stop => F64(stop.sign()) / F64(10).powi(stop.abs())) + [-10.0, 10.0]
  polyline(stops.sorted_by(stop => stop).map(stop => (@heading().x * stop, @heading().y * stop)))
}

test "nothing is left where a line passes between nodes that touch" (placing: Placing, link: Link) {
  (start, end) = (link.node(link.start, -1), link.node(link.end, 1))
  expect placing.between(link.pieces(), start, end).is_empty()
}

test "a gap that's a little more than rounding keeps its part" (placing: Placing, link: Link) {
  radii = [link.start, link.end].sum(body => if body.is_round { link.reach(body) } else { 0.0 })
  shift = placing.shift().max_abs_component()
  gap = 2e-14 * (radii + shift + 20.0) / link.angle().sin()
  part = placing.between(link.pieces(), link.node(link.start, -1), link.node(link.end, 1, gap))

  // A cut that's very near a knot is put on it.
  tolerance = (gap / 5.0 + 2e-9 + 1e-12 * shift) * placing.scale()
  expect not part.is_empty() and is_near(part[0].start, placing.put(point(0, 0)), tolerance)
  expect is_near(part[part.size - 1].end, placing.put(link.heading() * gap), tolerance)
}

// The piece is y = x³, moved along by a little, so it's level where it crosses the x axis.
test "nothing is left where a curve passes between boxes along their common side" (
  placing: Placing,
  pick: u8,
) {
  (a, b) = (-1.0 - share_of(pick), 2.0 - share_of(pick))
  heights = [a * a * a, a * a * b, a * b * b, b * b * b]
  piece = piece_of([(a, heights[0]), (a + 1.0, heights[1]), (b - 1.0, heights[2]), (b, heights[3])])
  gap = each(0.0, 1e-16)
  expect placing.between([piece], hobby.box(-9, -9, 9, 0), hobby.box(-9, gap, 9, 9)).is_empty()
}

test "what's between two knots that are outside by one float is left" {
  tip = F64(100).nextafter(999.0)
  pieces = polyline([(0.0, 0.0), (tip, 0.0), (0.0, tip), (0.0, 0.0)])
  node = each(hobby.circle(0, 0, 100), hobby.box(0, 0, 100, 100))
  expect measured(pieces).between(node, node) == pieces[1..2]
}
