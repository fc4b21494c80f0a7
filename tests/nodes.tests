// Where `between` cuts a curve. The close calls are in along_edges.tests and touching_nodes.tests.
import hobby { Knot, Node, Piece, Point, box, circle }

import ./support/generated { Sketch, knots_of }
import ./support/helpers {
  curve, expect_ends, expect_piece, is_near, measured, moved, piece_of, point, polyline,
}
import ./support/samples { arch, ring, teardrop }

test "a part goes from a box's edge to a circle's" {
  part = measured(arch()).between(box(-40, -15, 40, 15), circle(200, 0, 25))
  expect part.size == 2 and measured(part).length().is_near(202.1258, 5e-5)
  expect_piece(part[0], [(9.5809, 15.0), (30.7893, 43.0708), (64.1444, 60.0), (100.0, 60.0)])
  expect_piece(part[1], [(100.0, 60.0), (133.3911, 60.0), (164.6136, 45.318), (185.8768, 20.6285)])
  expect measured(part).spot(999).direction is some(heading)
    and is_near(heading, point(0.6526, -0.7577), 5e-5)
}

test "nothing is left if the nodes overlap along the curve, or it never leaves one" {
  whole = measured(arch())
  expect whole.between(circle(0, 0, 150), circle(200, 0, 150)).is_empty()
  expect whole.between(start: circle(0, 0, 200)).is_empty()
  expect whole.between(end: box(0, 0, 200, 99)).is_empty()
}

test "an end that has no node, or isn't in it, stays as it is" {
  whole = measured(arch())
  expect whole.between(start: circle(500, 0, 10)) == arch()
  expect whole.between(circle(100, 60, 10), circle(100, 60, 10)) == arch()
  expect whole.between() == arch()
  expect whole.between(start: circle(0, 0, 10))[1] == arch()[1]
  expect whole.between(end: circle(200, 0, 10))[0] == arch()[0]
}

test "a curve may come back to the node that it left" {
  part = measured(teardrop()).between(circle(0, 0, 20), circle(0, 0, 20))
  expect part.size == 2 and part[0].end == point(0, 80)
  expect_ends(part, point(12.5469, 15.5748), point(-12.5469, 15.5748), 5e-5)
}

test "between nodes, a closed curve starts and ends at its first knot" {
  (whole, node) = (measured(ring(), true), box(0, -200, 200, 200))
  expect whole.between(node, node) == ring()[1..3]
  expect whole.between(start: node) == ring()[1..] and whole.between(end: node) == ring()[..3]
}

test "a curve that goes in and out of its nodes is cut at its first exit and its last entry" {
  zigzag = [(0.0, 0.0), (100.0, 0.0), (100.0, 10.0), (0.0, 10.0), (0.0, 20.0), (100.0, 20.0)]
  part = measured(polyline(zigzag)).between(box(-5, -5, 30, 25), box(70, -5, 105, 25))
  expect part.size == 5 and measured(part).length().is_near(260.0, 1e-12)
  expect_ends(part, point(30, 0), point(70, 20), 1e-12)
}

// This is the parabola y = 9 - (x - 3)², from x = 0 to 9. Its top is a third of the way along.
fn parabola() -> Piece {
  piece_of([(0.0, 0.0), (3.0, 18.0), (6.0, 9.0), (9.0, -27.0)])
}

test "a curve leaves a box however briefly it's outside, at any size, but not by touching it" {
  scale = F64(1).ldexp(each(0, -1000, 1017))
  (whole, depth) = (measured([moved(parabola(), p => p * scale)]), F64(1).ldexp(-each(2, 20, 40)))
  (least, greatest) = (point(-1, -99) * scale, point(99, 9.0 - depth) * scale)
  part = whole.between(Node.box(least, greatest), Node.box(least, greatest))
  (start, end) = (point(3.0 - depth.sqrt(), 9.0 - depth), point(3.0 + depth.sqrt(), 9.0 - depth))
  expect_ends(part, start * scale, end * scale, 1e-8 * scale)
  expect whole.between(Node.box(least, point(99, 9) * scale)).is_empty()
}

// The parabola's top is its furthest point from this circle's center.
test "a curve leaves a circle however briefly it's outside, at any size, but not by touching it" {
  scale = F64(1).ldexp(each(0, -1000, 1017))
  (whole, depth) = (measured([moved(parabola(), p => p * scale)]), F64(1).ldexp(-each(10, 36)))
  center = point(3, -11) * scale
  start = whole.between(Node.circle(center, (20.0 - depth) * scale))[0].start / scale
  expect start.x < 3.0 and start.x.is_near(3.0, 2.0 * depth.sqrt())
  expect (start - point(3, -11)).length().is_near(20.0 - depth, 1e-13)
  expect whole.between(Node.circle(center, 20.0 * scale)).is_empty()
}

test "a node may be as large as floats allow" {
  most = F64.max_value()
  part = measured(arch()).between(box(-most, -most, most, 15))
  expect_ends(part, point(9.5809, 15), point(200, 0), 5e-5)

  line = measured(polyline([(0.0, 0.0), (1.5e308, 0.0)]))
  expect_ends(line.between(circle(-1e308, 0, 1.5e308)), point(5e307, 0), point(1.5e308, 0), 1e295)
}

test "a curve of length 0 is kept whole, unless it's in the node" {
  pieces = hobby.open_curve([Knot(3, 4)])
  expect measured(pieces).between(circle(0, 0, 5)).is_empty()
  expect measured(pieces).between(circle(0, 0, 4)) == pieces
}

test "a bad node is refused, even if nothing would be left" {
  (node, problem) = each<(Node, hobby.MeasureProblem)>(
    (circle(0, F64.nan(), 1), :not_finite),
    (circle(0, 0, F64.infinity()), :not_finite),
    (box(0, 0, F64.infinity(), 1), :not_finite),
    (circle(0, 0, -1), :negative_radius),
    (box(2, 0, 1, 1), :inverted_box),
    (box(0, 2, 1, 1), :inverted_box),
  )

  expect measured(arch()).between(start: node) fails found and found == problem
  expect measured(arch()).between(circle(0, 0, 999), node) fails found and found == problem
  expect measured([]).between(circle(0, 0, 1)) fails :no_knots
}

test "a bad start node is reported before a bad end node, and either before a lack of knots" {
  (line, bad_circle) = (measured(polyline([(0.0, 0.0), (1.0, 0.0)])), circle(0, 0, -1))
  bad_box = box(2, 0, 1, 1)
  expect line.between(bad_circle, bad_box) fails :negative_radius
  expect line.between(bad_box, bad_circle) fails :inverted_box
  expect measured([]).between(end: bad_box) fails :inverted_box
  expect measured([]).between() fails :no_knots
}

// How far a point is outside a node, which is negative if it's inside.
fn excess(node: Node, at: Point) -> F64 {
  match node {
    :circle(center, radius) => (at - center).length() - radius
    :box(least, greatest) =>
      max(max(least.x - at.x, at.x - greatest.x), max(least.y - at.y, at.y - greatest.y))
  }
}

data Shape { is_round: Bool, width: u8, height: u8 }

fn Shape.around(self, center: Point) -> Node {
  reach = point(F64(@width), F64(@height)) + point(0.37, 0.61)
  if @is_round { :circle(center, reach.x) } else { :box(center - reach, center + reach) }
}

test "what's cut off is inside its node, and the part starts or ends on the edge" (
  sketch: Sketch,
  shape: Shape,
  is_closed: Bool,
  is_start: Bool,
) {
  pieces = curve(knots_of(sketch), is_closed)
  if pieces.is_empty() { return }
  whole = measured(pieces, is_closed)
  node = shape.around(if is_start { pieces[0].start } else { pieces[pieces.size - 1].end })
  part = if is_start { whole.between(start: node) } else { whole.between(end: node) }
  (cut_off, tolerance) = (whole.length() - measured(part).length(), 1e-9 * whole.length())
  for step in 0..=50 {
    along = cut_off * F64(step) / 50.0
    spot = whole.spot(if is_start { along } else { whole.length() - along })
    expect excess(node, spot.point) <= tolerance
  }

  if part.is_empty() { return }
  edge = if is_start { part[0].start } else { part[part.size - 1].end }
  expect excess(node, edge).abs() <= tolerance
}
