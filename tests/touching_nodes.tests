// Nothing is left between two nodes unless some of the curve is clear of both.
import hobby { Knot, Node, Piece, Point, box, circle }
import math { tau }

import ./support/generated { share_of }
import ./support/helpers { expect_ends, expect_line, is_near, measured, piece_of, point, polyline }
import ./support/placing { Placing }
import ./support/samples { arch, ring }

test "nothing is left between nodes that touch" (pick: u8) {
  line = measured(hobby.open_curve([Knot(0, 0), Knot(60, 80).with_tension(3), Knot(120, 160)]))
  edge = (F64(pick) + 1.0) / 2.25
  expect line.between(circle(0, 0, edge), circle(120, 160, 200.0 - edge)).is_empty()
  expect measured(arch()).between(box(0, 0, edge, 99), box(edge, 0, 200, 99)).is_empty()
}

fn line_between(from: Point, to: Point, start: Node, end: Node) -> List<Piece> {
  measured(hobby.open_curve([Knot { point: from }, Knot { point: to }])).between(start, end)
}

test "nothing is left between nodes that touch, and are far larger than the curve" {
  (from, start, end) = each(
    (point(-3, 8), circle(-600, 0, 600), circle(600, 0, 600)),
    (point(-1, 0), circle(-800, 0, 800), circle(800, 0, 800)),
    (point(-2, -3), box(-10, -10, 10, 0), circle(0, 7000, 7000)),
  )

  expect line_between(from, -from, start, end).is_empty()
}

test "a small gap between large circles keeps its part" {
  part = line_between(point(-1, 0), point(1, 0), circle(-800, 0, 799.999999), circle(800, 0, 800))
  expect_line(part, point(-0.000001, 0), point(0, 0))
}

test "a curve that goes round outside two nodes that touch keeps its part" {
  whole = measured(hobby.open_curve([Knot(0, 0), Knot(50, 50), Knot(100, 0)]))
  part = whole.between(circle(0, 0, 50), circle(100, 0, 50))
  expect part.size == 2 and measured(part).length().is_near(52.3789, 5e-5)
  expect_ends(part, point(24.9917, 43.3061), point(75.0083, 43.3061), 5e-5)
}

test "a curve that traces a circle leaves nothing outside it, but one that bulges keeps its part" {
  node = circle(0, 0, 100)
  knots = List.filled_by(1000, at => {
    angle = tau * F64(at) / 1000.0
    Knot(100.0 * angle.cos(), 100.0 * angle.sin())
  })

  expect measured(hobby.closed_curve(knots), true).between(node, node).is_empty()
  expect measured(ring(), true).between(node, node) == ring()
}

// Two nodes that touch at the origin, and a line that goes from one into the other there. It has a
// knot 10 before that point and 10 after it, and maybe others near it.
data Link { start: Body, end: Body, slant: Slant, lean: u8, stops: Stops }

// A node's kind, and how many powers of ten it is larger than it has to be.
data Body { is_round: Bool, size: Digits }

type Digits = Int where 0 <= it <= 13

// The angle between the line and the nodes' common tangent is 1.5 over ten to this power.
type Slant = Int where 0 <= it <= 5

// Each is a knot that's ten to the minus this power from the origin, on the side of its sign.
type Stops = List<Stop> where it.size <= 4

type Stop = Int where -17 <= it <= 17

fn unit_at(angle: F64) -> Point { point(angle.cos(), angle.sin()) }

fn Link.angle(self) -> F64 { 1.5 / F64(10).powi(@slant) }

// How far the tangent is turned back from the x axis. The line has to go in at a box's corner.
fn Link.turn(self) -> F64 {
  (if @start.is_round and @end.is_round { 7.0 } else { 0.9 * @angle() }) * share_of(@lean)
}

fn Link.heading(self) -> Point { unit_at(@angle() - @turn()) }

// A circle that's any larger wouldn't be known well enough to hold the line's end.
fn Link.reach(self, body: Body) -> F64 {
  12.0 / @angle() * F64(10).powi(min(body.size, 13 - 2 * @slant))
}

// `side` is -1 for the start's node and 1 for the end's, and `gap` moves it along the line.
fn Link.node(self, body: Body, side: F64, gap: F64 = 0.0) -> Node {
  (contact, reach) = (@heading() * gap, side * @reach(body))
  if body.is_round {
    return :circle(contact + unit_at(-@turn()).perpendicular() * reach, reach.abs())
  }

  // With no turn, a box touches along a side, and otherwise at a corner.
  near = if @lean == 0 { contact - point(reach, 0) } else { contact }
  far = contact + point(side, side) * 12.0 + point(reach, reach)
  :box(near.min(far), near.max(far))
}

fn Link.pieces(self) -> List<Piece> {
  stops = @stops.map(stop => F64(stop.sign()) / F64(10).powi(stop.abs())) + [-10.0, 10.0]
  polyline(stops.sorted_by(stop => stop).map(stop => (@heading().x * stop, @heading().y * stop)))
}

test "nothing is left where a line passes between nodes that touch" (placing: Placing, link: Link) {
  (start, end) = (link.node(link.start, -1), link.node(link.end, 1))
  expect placing.between(link.pieces(), start, end).is_empty()
}

test "a gap between nodes that's a little more than rounding keeps its part" (
  placing: Placing,
  link: Link,
) {
  radii = [link.start, link.end].sum(body => if body.is_round { link.reach(body) } else { 0.0 })
  shift = placing.shift().max_abs_component()
  gap = 2e-14 * (radii + shift + 20.0) / link.angle().sin()
  part = placing.between(link.pieces(), link.node(link.start, -1), link.node(link.end, 1, gap))

  // A cut that's very near a knot is put on it.
  tolerance = (gap / 5.0 + 2e-9 + 1e-12 * shift) * placing.scale()
  expect not part.is_empty() and is_near(part[0].start, placing.put(point(0, 0)), tolerance)
  expect is_near(part[part.size - 1].end, placing.put(link.heading() * gap), tolerance)
}

// The piece is y = x³, moved along by a little, so it's level where it crosses the x axis.
test "nothing is left where a curve passes between boxes along their common side" (
  placing: Placing,
  pick: u8,
) {
  (a, b) = (-1.0 - share_of(pick), 2.0 - share_of(pick))
  heights = [a * a * a, a * a * b, a * b * b, b * b * b]
  piece = piece_of([(a, heights[0]), (a + 1.0, heights[1]), (b - 1.0, heights[2]), (b, heights[3])])
  gap = each(0.0, 1e-16)
  expect placing.between([piece], box(-9, -9, 9, 0), box(-9, gap, 9, 9)).is_empty()
}

test "a piece is kept if both its knots are outside the node by one float" {
  tip = F64(100).nextafter(999.0)
  pieces = polyline([(0.0, 0.0), (tip, 0.0), (0.0, tip), (0.0, 0.0)])
  node = each(circle(0, 0, 100), box(0, 0, 100, 100))
  expect measured(pieces).between(node, node) == pieces[1..2]
}
