// A curve's length and its knots' distances, and which pieces can be measured.
import hobby { Knot, Piece }

import ./support/generated { GridPiece, Sketch, knots_of, piece_on }
import ./support/helpers { curve, measured, moved, piece_of, point }
import ./support/samples { bent_line, doubling_back, ring, spiral, teardrop, two_repeats }
import ./support/tracing { traced_length }

fn expect_distances(found: [F64], expected: [F64]) {
  expect found.size == expected.size
  for at, distance in found { expect distance.is_near(expected[at], 5e-5) }
}

test "straight pieces have exact lengths, and a repeat's has none" {
  expect measured(bent_line()).knot_distances() == [0.0, 50.0, 110.0]
  expect measured(two_repeats()).knot_distances() == [0.0, 100.0, 100.0, 150.0, 150.0]
  expect measured(hobby.open_curve([Knot(1e13, 0), Knot(1e13, 5)])).length() == 0.0
}

test "a spiral, a teardrop and a piece that doubles back have their known lengths" {
  expect_distances(measured(spiral()).knot_distances(), [0.0, 77.5735, 137.864, 179.3336, 211.0475])
  expect measured(doubling_back()).length().is_near(520.1737, 5e-5)
  expect measured(teardrop()).length().is_near(199.7698, 5e-5)
}

test "a closed curve lists its first knot once" {
  expect_distances(measured(ring(), true).knot_distances(), [0.0, 157.1017, 314.2033, 471.305])
  expect measured(ring(), true).length().is_near(628.4067, 5e-5)
}

test "a curve with no knots has no length" {
  empty = measured([], each(false, true))
  expect empty.length() == 0.0 and empty.knot_distances().is_empty()
}

test "each knot's distance is what tracing gives" (sketch: Sketch, is_closed: Bool) {
  pieces = curve(knots_of(sketch), is_closed)
  whole = measured(pieces, is_closed)
  var traced = 0.0
  for at, piece in pieces {
    expect whole.knot_distances()[at].is_near(traced, 1e-11 * traced)
    traced += traced_length(piece)
  }

  expect whole.length().is_near(traced, 1e-11 * traced)
}

test "a piece of my own has its length, with a cusp or nearly, at any size" (grid: GridPiece) {
  var piece = piece_on(grid)
  piece.end_handle += point(1, 2) * each(0.0, 1e-6, 1e-3)
  (traced, scale) = (traced_length(piece), F64(1).ldexp(each(0, -1000, 1018)))
  expect (measured([moved(piece, p => p * scale)]).length() / scale).is_near(traced, 1e-11 * traced)
}

// The piece goes along a line, so its length is how far it gets, plus twice how far it backs up.
test "a piece that backs up only briefly has that in its length" {
  back = each(0.3, 0.1, 1e-2, 1e-3, 1e-4, 1e-5)
  piece = piece_of([(0.0, 0.0), (-back, 0.0), (1.0, 0.0), (1.0, 0.0)])
  t = back / (2.0 + 3.0 * back)
  furthest = 3.0 * back * t * (1.0 - t) * (1.0 - t) - t * t * (3.0 - 2.0 * t)
  expect measured([piece]).length().is_near(1.0 + 2.0 * furthest, 1e-12)
}

test "a piece that's too short to add to the distance still gives its knot a distance of its own" {
  knots = [Knot(1e20, 0), Knot(0, 0).corner(), Knot(0, 1).corner(), Knot(1, 1)]
  whole = measured(hobby.open_curve(knots))
  distances = whole.knot_distances()
  expect distances[1] < distances[2] < distances[3] and distances[3].is_near(1e20, 1e5)
}

test "rounding doesn't build up in the length of many pieces" {
  knots = List.filled_by(10_001, at => Knot(F64(at % 2) * 0.1, 0).corner())
  expect measured(hobby.open_curve(knots)).length().is_near(1000.0, 1e-12)
}

test "a length is refused only if it's too large for a float" {
  there = [Knot(0, 0), Knot(1e308, 0).corner()]
  expect measured(hobby.open_curve(there)).length() == 1e308
  expect hobby.measure_open(hobby.open_curve(there + [Knot(0, 0)])) fails :too_long

  // The step between these handles is too large, but the curve never gets near them.
  piece = piece_of([(0.0, 0.0), (1e308, 0.0), (-1e308, 0.0), (0.0, 0.0)])
  expect (measured([piece]).length() / 1e308).is_near(2.0 / F64(3).sqrt(), 1e-11)
}

test "a piece with a number that isn't finite is refused" {
  var pieces = spiral()
  bad = point(1, each(F64.nan(), F64.infinity()))
  pieces[2] = each(
    Piece { ..pieces[2], start: bad },
    Piece { ..pieces[2], start_handle: bad },
    Piece { ..pieces[2], end_handle: bad },
    Piece { ..pieces[2], end: bad },
  )

  expect hobby.measure_open(pieces) fails :bad_piece(2)
}

test "pieces that don't join up exactly are refused" {
  var pieces = spiral()
  expect hobby.measure_closed(pieces) fails :gap(0)
  pieces[3].start.x = pieces[3].start.x.nextafter(0.0)
  expect hobby.measure_open(pieces) fails :gap(3)
}
