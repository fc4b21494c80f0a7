// A node includes its edge, so a curve that runs along that edge, but for rounding, hasn't left.
import hobby { Knot, Node, Piece, Point, box, circle }

import ./support/helpers {
  expect_ends, expect_line, is_near, measured, moved, piece_of, point, polyline,
}
import ./support/placing { Placing }
import ./support/samples { bent_line, racetrack, ring, two_repeats }

test "a node includes its edge" {
  // The line's second piece runs along the box's side, and the ring touches all four sides.
  expect_ends(
    measured(bent_line()).between(box(0, 0, 30, 70)),
    point(30, 70),
    point(30, 100),
    1e-12,
  )
  expect measured(ring(), true).between(box(-100, -100, 100, 100)).is_empty()
  expect measured(bent_line()).between(circle(0, 0, 50)) == bent_line()[1..]
  expect measured(bent_line()).between(circle(0, 0, 0), box(30, 100, 30, 100)) == bent_line()
  expect measured(two_repeats()).between(box(0, 0, 100, 0)) == two_repeats()[2..3]
}

test "a curve that peels away from an edge leaves at its knot" {
  pieces = hobby.open_curve([Knot(0, 15), Knot(10, 15).pinned(1, 0), Knot(30, 25)])
  expect measured(pieces).between(box(-40, -15, 40, 15)) == pieces[1..]
}

test "a curve that runs along the side of the start's box hasn't left it" {
  knots = each(
    [Knot(0, 0).pinned(6.123233995736766e-17, 1), Knot(0, 100)],
    [Knot(0, 0), Knot(6.123233995736766e-15, 100)],
  )

  part = measured(hobby.open_curve(knots)).between(start: box(-40, -15, 0, 15))
  expect_line(part, point(0, 15), point(0, 100))
}

test "a curve that runs along the side of the end's box has entered it" {
  pieces = hobby.open_curve([Knot(100, 0), Knot(0, 0).pinned(-1, 1.2246467991473532e-16)])
  part = measured(pieces).between(end: each(box(-30, 0, 30, 20), box(-30, -20, 30, 0)))
  expect_line(part, point(100, 0), point(30, 0))
}

test "a racetrack that begins along a box's side is cut at that side's end" {
  part = measured(racetrack(), true).between(box(-10, -10, 40, 0), circle(0, 0, 30))
  expect part.size == 4 and measured(part).length().is_near(318.7173, 5e-5)
  expect_ends(part, point(40, 0), point(-26.1871, 14.6368), 5e-5)
}

test "a curve that goes to and fro along a box's side never leaves it" {
  pieces = hobby.open_curve([Knot(0, 0), Knot(10, 0).straight(), Knot(5, 0)])
  expect measured(pieces).between(start: box(-20, 0, 40, 20)).is_empty()
}

test "a curve that's pinned just out of a box's side leaves at once" {
  pieces = hobby.open_curve([Knot(0, 0).pinned(1e-9, 1), Knot(0, 100)])
  expect measured(pieces).between(start: box(-40, -15, 0, 15)) == pieces
}

test "a corner that's outside by one float has left the node" {
  tip = F64(100).nextafter(999.0)
  pieces = polyline([(0.0, 0.0), (tip, 0.0), (0.0, 9.0)])
  expect measured(pieces).between(each(box(0, 0, 100, 9), circle(0, 0, 100))) == pieces[1..]
}

fn Placing.expect_start(self, part: [Piece], start: Point) {
  expect not part.is_empty() and is_near(part[0].start, @put(start), 1e-9 * @scale())
}

// Returns a piece that goes up the y axis from 0 to 100. Its two handles and its end are off that
// axis by these shares of the largest coordinate that it will have.
fn Placing.upright(self, first: F64, second: F64, end: F64) -> Piece {
  largest = max(@shift().max_abs_component(), (@shift() + point(0, 100)).max_abs_component())
  piece_of([(0.0, 0.0), (first * largest, 20.0), (second * largest, 70.0), (end * largest, 100.0)])
}

// A share of a coordinate that rounding could account for.
fn noise(pick: i8) -> F64 { 7e-16 * F64(Int(pick) * 101 % 128) / 128.0 }

// The y axis is this box's side.
fn box_up_to(top: F64) -> Node { box(-40, -15, 0, top) }

test "a curve that's on a box's side but for rounding is cut at the next side" (
  placing: Placing,
  picks: [i8; 3],
  height: u8,
) {
  piece = placing.upright(noise(picks[0]), noise(picks[1]), noise(picks[2]))
  top = 1.0 + F64(height) / 3.0
  placing.expect_start(placing.between([piece], box_up_to(top)), point(0, top))
}

test "a curve that drifts off a side only beyond the box is cut at the next side" (
  placing: Placing,
  picks: [i8; 2],
) {
  piece = placing.upright(noise(picks[0]), noise(picks[1]), each(3e-15, 5e-14))
  placing.expect_start(placing.between([piece], box_up_to(10)), point(0, 10))
}

test "a curve that's on a box's side but for rounding, to its very end, leaves nothing" (
  placing: Placing,
  picks: [i8; 3],
) {
  piece = placing.upright(noise(picks[0]), noise(picks[1]), noise(picks[2]))
  expect placing.between([piece], box_up_to(200)).is_empty()
}

test "a curve that passes a box's side by more than rounding has left, though it comes back" (
  placing: Placing,
) {
  piece = placing.upright(each(1e-14, 1e-11, 1e-6), 0, 0)
  placing.expect_start(placing.between([piece], box_up_to(each(50.0, 200.0))), point(0, 0))
}

test "a knot that's past a box's side has left, however little" (placing: Placing) {
  piece = placing.upright(0, 0, 5e-16)
  onward = piece_of([(piece.end.x, 100.0), (-10.0, 100.0), (-20.0, 100.0), (-30.0, 100.0)])
  part = placing.between([piece, onward], box_up_to(200))
  expect part == [moved(onward, at => placing.put(at))]
}
