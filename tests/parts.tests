// The part of a curve from one distance to another.
import hobby { Knot, Piece }

import ./support/generated { GridPiece, Nearness, Sketch, knots_of, piece_on, share_of }
import ./support/helpers {
  arriving, curve, expect_piece, is_near, is_repeat_piece, knots_at, leaving, measured, moved,
  piece_of, point, repeat_piece,
}
import ./support/samples { bent_line, cusp, doubling_back, racetrack, ring, spiral, two_repeats }

test "a part through a corner has a piece on each side" {
  part = measured(bent_line()).part(25, 80)
  expect part.size == 2
  expect_piece(part[0], [(15.0, 20.0), (20.0, 26.6667), (25.0, 33.3333), (30.0, 40.0)])
  expect_piece(part[1], [(30.0, 40.0), (30.0, 50.0), (30.0, 60.0), (30.0, 70.0)])
}

test "only a part's first and last pieces are cut" {
  whole = measured(spiral())
  part = whole.part(10, whole.length() - 10.0)
  expect part.size == 4 and measured(part).length().is_near(191.0475, 5e-5)
  expect_piece(part[0], [(9.9869, 0.1541), (32.7195, 2.437), (52.4917, 17.7864), (60.0, 40.0)])
  expect part[1..3] == spiral()[1..3]
  expect_piece(part[3], [(10.0, 70.0), (9.7444, 62.289), (14.0173, 55.5365), (20.3598, 52.2012)])
}

test "a part of a closed curve may run through the first knot" {
  part = measured(ring(), true).part(-50, 50)
  expect part.size == 2
  expect_piece(part[0], [(87.7791, -47.9437), (95.5704, -33.709), (100.0, -17.3718), (100.0, 0.0)])
  expect_piece(part[1], [(100.0, 0.0), (100.0, 17.3718), (95.5704, 33.709), (87.7791, 47.9437)])
}

test "a part of a closed curve may be laps ahead of its start, or laps behind" {
  (from, to, start, end) = each(
    (800.0, 850.0, point(19.4022, 0), point(69.4022, 0)),
    (-440.0, -400.0, point(-29.933, 32.1249), point(-9.5813, 1.2977)),
  )

  part = measured(racetrack(), true).part(from, to)
  expect part.size == 1 and measured(part).length().is_near(to - from, 5e-5)
  expect is_near(part[0].start, start, 5e-5) and is_near(part[0].end, end, 5e-5)
}

test "a part of a closed curve stops after one lap" {
  whole = measured(ring(), true)
  lap = whole.part(50, 5000)
  expect lap.size == 5 and lap[4].end == lap[0].start
  expect is_near(lap[0].start, point(87.7791, 47.9437), 5e-5)
  expect whole.part(0, whole.length()) == ring()
  expect measured(whole.part(-1e308, 1e308)).length().is_near(whole.length(), 1e-7)
}

test "a part of one lap has the curve's length, however its second distance is rounded" (
  thousandths: i32,
) {
  (whole, from) = (measured(ring(), true), F64(thousandths) / 1000.0)
  expect measured(whole.part(from, from + whole.length())).length().is_near(whole.length(), 1e-7)
  expect measured(whole.part(from, from.nextafter(1e99))).length() < 1e-7
}

test "repeats' pieces are kept inside a part, and left out at its ends" {
  (pieces, whole) = (two_repeats(), measured(two_repeats()))
  expect whole.part(0, 100) == pieces[..1]
  expect whole.part(100, 150) == pieces[2..3]
  expect whole.part(0, 150) == pieces[..3] and whole.part(-9, 999) == pieces[..3]
  expect whole.part(100.0 - 1e-13, 150) == pieces[2..3]
}

test "where a repeat's copies differ, a part starts on the spot and ends where it arrives" {
  (near, far) = (0.3, 0.1 + 0.2)
  pieces = hobby.open_curve([Knot(0, 0), Knot(near, 0), Knot(far, 0), Knot(far, 1)])
  whole = measured(pieces)
  expect whole.part(0, each(near, near + 1e-14)) == pieces[..1]
  expect whole.part(near, 9) == pieces[2..]
  expect whole.part(near, near) == [repeat_piece(point(far, 0))]
  expect whole.spot(near - 1e-14).point == point(near, 0)
  expect whole.part(near - 1e-14, 9) == pieces[1..]
}

// The repeat's first copy is at x = 0.3, and its second at this x.
fn with_repeat(x: F64) -> List<Knot> { knots_at([(0.0, 0.0), (0.3, 1.0), (x, 1.0), (1.0, 0.0)]) }

fn both_sides(x: F64) -> List<Piece> {
  whole = measured(hobby.open_curve(with_repeat(x)))
  repeat = whole.knot_distances()[1]
  whole.part(0, repeat) + whole.part(repeat, whole.length())
}

fn lap_from_repeat(x: F64) -> List<Piece> {
  whole = measured(hobby.closed_curve(with_repeat(x)), true)
  repeat = whole.knot_distances()[1]
  whole.part(repeat, repeat + 2.0 * whole.length())
}

test "parts join at a repeat, and a lap from it closes, only if its copies are equal" {
  expect hobby.measure_open(both_sides(0.1 + 0.2)) fails :gap(1)
  expect hobby.measure_closed(lap_from_repeat(0.1 + 0.2)) fails :gap(0)
  expect hobby.measure_open(both_sides(0.3)) succeeds
  expect hobby.measure_closed(lap_from_repeat(0.3)) succeeds
}

test "a repeat where a loop closes is kept only in a part that runs through it" {
  pieces = hobby.closed_curve([Knot(0, 0), Knot(8, 0), Knot(8, 8), Knot(0, 0)])
  whole = measured(pieces, true)
  expect whole.part(0, whole.length()) == pieces[..3]
  second = whole.knot_distances()[1]
  expect whole.part(second, 999) == pieces[1..] + pieces[..1]
}

test "a part of no length is one piece that stays at the spot" {
  line = measured(bent_line())
  (from, to) = each((25.0, 25.0), (50.0, 50.0), (-9.0, 0.0), (110.0, 500.0))
  expect line.part(from, to) == [repeat_piece(line.spot(from).point)]
  expect measured(hobby.open_curve([Knot(3, 4)])).part(from, to) == [repeat_piece(point(3, 4))]
}

test "a part that comes back to its start isn't taken for a repeat" {
  loop_piece = piece_of([(5.0, 5.0), (9.0, 5.0), (5.0, 9.0), (5.0, 5.0)])
  expect measured(measured([loop_piece]).part(0, 99)).length() > 4.0
  expect measured(measured(doubling_back()).part(0, 210.0868)).length().is_near(210.0868, 1e-7)
}

test "a part that ends at a cusp arrives along the curve" {
  turn = each(point(1, 0), point(0.6, 0.8), point(-0.28, 0.96))
  whole = measured([moved(cusp(), p => p.rotate(turn) + point(1e4, 1e4))])
  half = measured(whole.part(0, whole.length() / 2.0))
  expect half.spot(9).direction is some(direction) and direction.cross(turn).abs() < 0.01
}

test "a part needs finite distances in order, and a curve with knots" {
  (line, bad) = (measured(bent_line()), each(F64.nan(), F64.infinity(), -F64.infinity()))
  expect line.part(80, 25) fails :backward
  expect line.part(900, 800) fails :backward
  expect line.part(bad, 25) fails :not_finite
  expect line.part(25, bad) fails :not_finite
  expect measured([]).part(0, 0) fails :no_knots
}

fn expect_on_curve(pieces: [Piece], is_closed: Bool, from: F64, to: F64, least_tolerance: F64) {
  whole = measured(pieces, is_closed)
  cut = whole.part(from, to)
  part = measured(cut)
  tolerance = max(1e-9 * whole.length(), least_tolerance)
  expected = if is_closed {
    min(to - from, whole.length())
  } else {
    to.clamp(0.0, whole.length()) - from.clamp(0.0, whole.length())
  }

  expect part.length().is_near(expected, tolerance)
  expect part.spot(0).point == whole.spot(from).point
  if not is_closed or expected < whole.length() {
    expect cut[cut.size - 1].end == whole.spot(to).point
  }

  for step in 1..=5 {
    along = expected * (F64(step) / 5.0)
    on_whole = whole.spot((if is_closed { from } else { max(from, 0.0) }) + along)
    expect is_near(part.spot(along).point, on_whole.point, tolerance)
  }
}

test "a part lies on its curve" (sketch: Sketch, is_closed: Bool, picks: (u8, u8)) {
  pieces = curve(knots_of(sketch), is_closed)
  if pieces.is_empty() { return }
  length = measured(pieces, is_closed).length()
  from = (share_of(picks.0) * 1.5 - 0.3) * length
  expect_on_curve(pieces, is_closed, from, from + share_of(picks.1) * 1.2 * length, 0.0)
}

test "from knot to knot, a part has the curve's own pieces, but for repeats' at its ends" (
  sketch: Sketch,
  is_closed: Bool,
  picks: (u8, u8),
) {
  pieces = curve(knots_of(sketch), is_closed)
  if pieces.is_empty() { return }
  whole = measured(pieces, is_closed)
  distances = whole.knot_distances() + [whole.length()]
  (a, b) = (Int(picks.0) % (pieces.size + 1), Int(picks.1) % (pieces.size + 1))
  own = pieces[min(a, b)..max(a, b)]
  first = own.find_where(piece => not is_repeat_piece(piece)) else return
  last = own.find_last_where(piece => not is_repeat_piece(piece)) else return
  expect whole.part(distances[min(a, b)], distances[max(a, b)]) == own[first..=last]
}

test "a part of a piece of my own lies on it, at any size" (grid: GridPiece, picks: (u8, u8)) {
  scale = F64(1).ldexp(each(0, -1000, 1018))
  pieces = [moved(piece_on(grid), p => p * scale)]
  (a, b, length) = (share_of(picks.0), share_of(picks.1), measured(pieces).length())
  expect_on_curve(pieces, false, min(a, b) * length, max(a, b) * length, 0.0)
}

// Cuts on both sides of a knot, and expects the handles there to point as they did.
fn expect_no_new_kink(knots: [Knot], pick: u8, nearness: (Nearness, Nearness), tolerance: F64) {
  pieces = hobby.open_curve(knots)
  if pieces.size < 2 { return }
  at = 1 + Int(pick) % (pieces.size - 1)
  (before, after, whole) = (pieces[at - 1], pieces[at], measured(pieces))
  if is_repeat_piece(before) or is_repeat_piece(after) { return }

  distances = whole.knot_distances()
  from = max(distances[at] - whole.length().ldexp(-10 - nearness.0), distances[at - 1])
  to = min(distances[at] + whole.length().ldexp(-10 - nearness.1), distances[at + 1])
  part = whole.part(from, to)
  expect part.size <= 2 and part[0].start == whole.spot(from).point
  expect part[part.size - 1].end == whole.spot(to).point
  expect_on_curve(pieces, false, from, to, 1e-12 * after.start.max_abs_component())
  if part is [left, right] {
    expect is_near(arriving(left), arriving(before), tolerance)
    expect is_near(leaving(right), leaving(after), tolerance)
  }
}

test "no cut makes a kink, however near a knot" (
  sketch: Sketch,
  pick: u8,
  nearness: (Nearness, Nearness),
) {
  expect_no_new_kink(knots_of(sketch), pick, nearness, 0.002)
}

test "no cut makes a kink at any tension, size or place" (
  sketch: Sketch,
  pick: u8,
  nearness: (Nearness, Nearness),
) {
  (scale, origin, tightness) = (each(1.0, 1e-290, 1e290), each(0.0, 1e9), each(1.0, 1e6, 1e20))
  var knots = knots_of(sketch)
  for edit knot in knots {
    knot.point = (knot.point + point(origin, origin)) * scale
    knot.tension *= tightness
  }

  expect_no_new_kink(knots, pick, nearness, 0.002)
}
