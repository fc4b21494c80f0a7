// Three surprises that README.md warns of, each with what it says to do instead.
import hobby { Knot, Piece }

import ./support/helpers { is_near, knots_at, measured, point, polyline }

test "two points and one mark make a flat loop, and a third point makes a D" {
  flat = hobby.closed_curve([Knot(0, 0).straight(), Knot(100, 0)])
  expect flat.all(piece => piece.start_handle.y.abs() < 1e-9 and piece.end_handle.y.abs() < 1e-9)

  d = hobby.closed_curve([Knot(0, 0).corner().straight(), Knot(100, 0).corner(), Knot(50, 50)])
  expect d[0].start_handle.y == 0.0 and d[0].end_handle.y == 0.0
  expect is_near(d[1].start_handle, point(100, 27.6142), 5e-5)
  expect is_near(d[2].end_handle, point(0, 27.6142), 5e-5)
}

// The repeat's first copy is at x = 0.3, and its second at this x.
fn with_repeat(x: F64) -> List<Knot> { knots_at([(0.0, 0.0), (0.3, 1.0), (x, 1.0), (1.0, 0.0)]) }

fn both_sides(x: F64) -> List<Piece> {
  whole = measured(hobby.open_curve(with_repeat(x)))
  repeat = whole.knot_distances()[1]
  whole.part(0, repeat) + whole.part(repeat, whole.length())
}

fn lap(x: F64) -> List<Piece> {
  whole = measured(hobby.closed_curve(with_repeat(x)), true)
  repeat = whole.knot_distances()[1]
  whole.part(repeat, repeat + 2.0 * whole.length())
}

test "parts join at a repeat, and a lap from it closes, only if its copies are equal" {
  expect hobby.measure_open(both_sides(0.1 + 0.2)) fails :gap(1)
  expect hobby.measure_closed(lap(0.1 + 0.2)) fails :gap(0)
  expect hobby.measure_open(both_sides(0.3)) succeeds
  expect hobby.measure_closed(lap(0.3)) succeeds
}

test "a corner's own distance gives the leaving direction, where a lap more may not" {
  whole = measured(polyline([(0.0, 0.0), (100.0, 50.0), (0.0, 100.0)], true), true)
  distance = whole.knot_distances()[1]
  expect whole.spot(distance).direction is some(leaving) and leaving.x < 0.0
  expect whole.spot(distance + whole.length()).direction is some(arriving) and arriving.x > 0.0
}
