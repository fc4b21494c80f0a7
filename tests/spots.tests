// The point and the direction at a distance along a curve.
import hobby { Knot, Point, Spot }

import ./support/generated { GridPiece, Sketch, knots_of, piece_on, share_of }
import ./support/helpers {
  curve, ends_are_a_repeat, is_near, measured, moved, piece_of, point, polyline,
}
import ./support/samples { bent_line, cusp, doubling_back, ring, spiral, teardrop, two_repeats }
import ./support/tracing { traced_point }

fn heading(spot: Spot) -> Point { spot.direction else panic("the spot has no direction") }

fn expect_spot(spot: Spot, at: Point, direction: Point) {
  expect is_near(spot.point, at, 5e-5) and is_near(heading(spot), direction, 5e-5)
}

test "a spot at a corner has the leaving direction, and one beyond an end is at that end" {
  line = measured(bent_line())
  expect_spot(line.spot(25), point(15, 20), point(0.6, 0.8))
  expect line.spot(50) == Spot { point: point(30, 40), direction: point(0, 1) }
  expect_spot(line.spot(-5), point(0, 0), point(0.6, 0.8))
  expect_spot(line.spot(500), point(30, 100), point(0, 1))
}

test "the spot at half the length is the true middle" {
  whole = measured(spiral())
  expect_spot(whole.spot(whole.length() / 2.0), point(61.1368, 67.5275), point(-0.2633, 0.9647))
}

test "distances wrap round a closed curve, both ways" {
  whole = measured(ring(), true)
  laps = each(0.0, 1.0, -3.0, 1000.0) * whole.length()
  expect_spot(whole.spot(laps - 50.0), point(87.7791, -47.9437), point(0.4801, 0.8772))
  expect whole.spot(each(whole.length(), -whole.length(), -1e-300)) == whole.spot(0)
}

test "an open curve stays open even if it ends on its first point" {
  whole = measured(teardrop())
  expect_spot(whole.spot(whole.length() + each(0.0, 50.0)), point(0, 0), point(0.7071, -0.7071))
}

test "a spot at a repeat is where the curve leaves, and one at its end is where it arrives" {
  whole = measured(two_repeats())
  expect whole.spot(100) == Spot { point: point(100, 0), direction: point(0, 1) }
  expect whole.spot(150) == Spot { point: point(100, 50), direction: point(0, 1) }

  (near, far) = (0.3, 0.1 + 0.2)
  uneven = measured(hobby.open_curve([
    Knot(0, 0),
    Knot(near, 0),
    Knot(far, 0),
    Knot(far, near),
    Knot(far, far),
  ]))

  expect uneven.spot(near).point == point(far, 0) and uneven.spot(1).point == point(far, near)
}

test "a spot just short of a corner is on it, but keeps its own direction" {
  spot = measured(bent_line()).spot(50.0 - each(1e-14, 1e-9))
  expect spot.point == point(30, 40) and is_near(heading(spot), point(0.6, 0.8), 1e-14)
}

test "a corner's own distance gives the leaving direction, where a lap more may not" {
  whole = measured(polyline([(0.0, 0.0), (100.0, 50.0), (0.0, 100.0)], true), true)
  distance = whole.knot_distances()[1]
  expect whole.spot(distance).direction is some(leaving) and leaving.x < 0.0
  expect whole.spot(distance + whole.length()).direction is some(arriving) and arriving.x > 0.0
}

test "distances follow a piece that doubles back" {
  whole = measured(doubling_back())
  expect_spot(whole.spot(50), point(-50, 0), point(-1, 0))
  expect_spot(whole.spot(300), point(89.9132, 0), point(1, 0))
}

// Both pieces stop at their middles, where a little rounding is all that's left of the velocity.
test "where a piece stops, the direction is along its line, and is forward unless it turns back" {
  (turn, nudge) = (each(point(1, 0), point(0.6, 0.8)), each(0.0, 1e-16, -1e-16, -1e-15, 1e-13))
  turning = measured([moved(cusp(), p => p.rotate(turn))])
  expect heading(turning.spot(turning.length() / 2.0 + nudge)).cross(turn).abs() < 1e-6

  pause = piece_of([(0.0, 0.0), (1.0, 0.0), (0.0, 0.0), (1.0, 0.0)])
  pausing = measured([moved(pause, p => p.rotate(turn))])
  expect is_near(heading(pausing.spot(0.5 + nudge)), turn, 1e-6)
}

test "where a handle is on its endpoint, the next control point gives the direction" {
  leaving = measured([piece_of([(0.0, 0.0), (0.0, 0.0), (0.0, 5.0), (5.0, 5.0)])])
  arriving = measured([piece_of([(0.0, 0.0), (0.0, 5.0), (5.0, 5.0), (5.0, 5.0)])])
  expect heading(leaving.spot(0)) == point(0, 1) and heading(arriving.spot(99)) == point(1, 0)
}

test "a curve of length 0 has its first point, and no direction" {
  (knots, is_closed) = ([Knot(0.3, 1), Knot(0.1 + 0.2, 1)][..each(1, 2)], each(false, true))
  expect measured(curve(knots, is_closed), is_closed).spot(each(-1.0, 0.0, 7.0))
    == Spot { point: point(0.3, 1), direction: none }
}

test "a spot needs a finite distance, and a curve with knots" {
  expect measured(bent_line()).spot(each(F64.nan(), F64.infinity())) fails :not_finite
  expect measured([], each(false, true)).spot(0) fails :no_knots
}

test "a knot's own distance gives exactly its point, and the direction of its handle" (
  sketch: Sketch,
  is_closed: Bool,
) {
  pieces = curve(knots_of(sketch), is_closed)
  whole = measured(pieces, is_closed)
  for at, piece in pieces {
    if ends_are_a_repeat(piece) { continue }
    spot = whole.spot(whole.knot_distances()[at])
    expect spot.point == piece.start
    expect is_near(heading(spot), (piece.start_handle - piece.start).normalize_or_zero(), 1e-14)
  }
}

test "a spot is where tracing puts it, at any tension" (sketch: Sketch, is_closed: Bool, pick: u8) {
  tightness = each(1.0, 1e3, 1e20)
  pieces = curve(knots_of(sketch).map(k => k.with_tension(k.tension * tightness)), is_closed)
  if pieces.is_empty() { return }
  whole = measured(pieces, is_closed)
  distance = share_of(pick) * whole.length()
  expect is_near(whole.spot(distance).point, traced_point(pieces, distance), 2e-10 * whole.length())
}

test "on a piece of my own, at any size, a spot is where tracing puts it, and heads onward" (
  grid: GridPiece,
  pick: u8,
) {
  (piece, scale) = (piece_on(grid), F64(1).ldexp(each(0, -1000, 1018)))
  whole = measured([moved(piece, p => p * scale)])
  if whole.length() == 0.0 { return }
  distance = share_of(pick) * whole.length()
  spot = whole.spot(distance)
  expect is_near(spot.point / scale, traced_point([piece], distance / scale), 1e-10)
  expect heading(spot).length().is_near(1.0, 1e-15)

  // At an end or a cusp, only one of these two steps goes the spot's way.
  step = 1e-8 * scale
  behind = (spot.point - whole.spot(distance - step).point) / step
  ahead = (whole.spot(distance + step).point - spot.point) / step
  expect is_near(heading(spot), behind, 0.01) or is_near(heading(spot), ahead, 0.01)
}

test "a step that's tiny along both axes still gives its direction" {
  (size, length) = (each(1e-90, 1e-120, 1e-140, 1e-300), each(1.0, 1e-95))
  piece = piece_of([(0.0, 0.0), (3.0 * size, 4.0 * size), (length, 0.0), (length, 0.0)])
  expect measured([piece]).spot(0).direction is some(heading)
    and is_near(heading, point(0.6, 0.8), 1e-15)
}

test "a line that's barely off an axis keeps its slope" {
  rise = each(1e-20, 1e-120)
  middle = measured(hobby.open_curve([Knot(0, 0), Knot(1, rise)])).spot(0.5)
  expect (middle.point.y / rise).is_near(0.5, 1e-9)
  expect middle.direction is some(heading) and (heading.y / rise).is_near(1.0, 1e-9)
}
