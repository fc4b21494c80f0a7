// Stretches that are marked straight.
import hobby { Knot, Piece, closed_curve, open_curve }

import ./support/generated { Sketch, knots_of }
import ./support/helpers { curve, ends_are_a_repeat, expect_handles, expect_piece, is_near, point }
import ./support/samples { racetrack }

fn expect_pieces(pieces: [Piece], expected: [[(F64, F64); 4]]) {
  expect pieces.size == expected.size
  for at, points in expected { expect_piece(pieces[at], points) }
}

test "the curve flows into a line and out of it, and a tension moves only the line's handles" {
  (marked, near, far) = each(
    (Knot(40, 30).straight(), 73.3333, 106.6667),
    (Knot(40, 30).straight().with_tension(2), 56.6667, 123.3333),
    (Knot(40, 30).with_tension(2).straight(), 56.6667, 123.3333),
  )

  expect_pieces(open_curve([Knot(0, 0), marked, Knot(140, 30), Knot(200, 90)]), [
    [(0.0, 0.0), (5.1852, 17.7778), (21.4815, 30.0), (40.0, 30.0)],
    [(40.0, 30.0), (near, 30.0), (far, 30.0), (140.0, 30.0)],
    [(140.0, 30.0), (173.1371, 30.0), (200.0, 56.8629), (200.0, 90.0)],
  ])
}

test "a marked stretch has the piece that it has between two corners, unless a rule bends it" (
  sketch: Sketch,
  is_closed: Bool,
) {
  knots = knots_of(sketch)
  pieces = curve(knots, is_closed)
  for at, piece in pieces {
    (from, to) = (knots[at], knots[(at + 1) % knots.size])
    if not from.is_straight or from.join is :pinned(_) or to.join is :pinned(_) { continue }

    before = (at - 1).floor_mod(knots.size)
    follows_a_mark = (at > 0 or is_closed) and knots[before].is_straight
    if follows_a_mark and from.join is :smooth and not ends_are_a_repeat(pieces[before]) {
      continue
    }

    expect [piece] == open_curve([Knot { ..from, is_straight: false }.corner(), to.corner()])
  }
}

test "a racetrack has straight sides, and is measured like any other curve" {
  pieces = racetrack()
  expect_pieces(pieces, [
    [(0.0, 0.0), (33.3333, 0.0), (66.6667, 0.0), (100.0, 0.0)],
    [(100.0, 0.0), (140.0, 0.0), (140.0, 60.0), (100.0, 60.0)],
    [(100.0, 60.0), (66.6667, 60.0), (33.3333, 60.0), (0.0, 60.0)],
    [(0.0, 60.0), (-40.0, 60.0), (-40.0, 0.0), (0.0, 0.0)],
  ])

  track = hobby.measure_closed(pieces)
  expect track.length().is_near(390.2989, 5e-5)
  expect is_near(track.spot(50).point, point(50, 0), 1e-7)
  expect track.spot(50).direction == point(1, 0)
}

test "a line doesn't steer the curve on the other side of a corner" {
  marked = each(Knot(60, 50).corner().straight(), Knot(60, 50).straight().corner())
  expect_pieces(open_curve([Knot(0, 0), Knot(20, 40), marked, Knot(120, 130), Knot(180, 130)]), [
    [(0.0, 0.0), (0.2361, 15.6812), (7.5967, 30.4024), (20.0, 40.0)],
    [(20.0, 40.0), (31.3479, 48.781), (45.8549, 52.4077), (60.0, 50.0)],
    [(60.0, 50.0), (80.0, 76.6667), (100.0, 103.3333), (120.0, 130.0)],
    [(120.0, 130.0), (135.0, 150.0), (165.0, 150.0), (180.0, 130.0)],
  ])
}

test "a line doesn't steer the curve on the other side of a repeat" {
  before = [Knot(0, 0), Knot(20, 40), Knot(60, 50)]
  after = [Knot(120, 130), Knot(180, 130), Knot(200, 90)]
  pieces = open_curve(before + [Knot(60, 50).straight(), Knot(120, 130)] + after)
  expect pieces[..2] == open_curve(before) and pieces[5..] == open_curve(after)
  expect pieces[3..4] == open_curve([Knot(60, 50), Knot(120, 130)])
}

test "the last knot's mark is for the stretch that closes a loop, and does nothing otherwise" {
  others = [Knot(0, 0), Knot(-20, 50), Knot(60, 80)]
  expect_pieces(closed_curve(others + [Knot(90, 0).straight()]), [
    [(0.0, 0.0), (-21.5845, 0.0), (-32.7138, 27.1436), (-20.0, 50.0)],
    [(-20.0, 50.0), (-5.0547, 76.8683), (28.5498, 83.803), (60.0, 80.0)],
    [(60.0, 80.0), (129.7415, 71.5669), (124.4893, 0.0), (90.0, 0.0)],
    [(90.0, 0.0), (60.0, 0.0), (30.0, 0.0), (0.0, 0.0)],
  ])

  expect open_curve(others + [Knot(90, 0).straight()]) == open_curve(others + [Knot(90, 0)])
}

test "an open path may start with a line" {
  expect_pieces(open_curve([Knot(0, 0).straight(), Knot(90, 0), Knot(130, 40), Knot(90, 100)]), [
    [(0.0, 0.0), (30.0, 0.0), (60.0, 0.0), (90.0, 0.0)],
    [(90.0, 0.0), (111.2584, 0.0), (127.4516, 18.2064), (130.0, 40.0)],
    [(130.0, 40.0), (133.1689, 67.0992), (116.2335, 92.5023), (90.0, 100.0)],
  ])
}

test "a mark on a repeat's own stretch does nothing, whether or not its points are equal" {
  rest = [Knot(each(30.0, 30.000000000001), 40), Knot(90, 40), Knot(120, 0)]
  pieces = open_curve([Knot(0, 0), Knot(30, 40).straight()] + rest)
  expect pieces.size == 4 and pieces == open_curve([Knot(0, 0), Knot(30, 40)] + rest)
}

expect open_curve([Knot(2, 5).straight()]) == open_curve([Knot(2, 5)])
expect closed_curve([Knot(2, 5).straight()]) == closed_curve([Knot(2, 5)])

test "a pin at either end of a marked stretch wins there, and the other end keeps to the line" {
  (first, from, to, last) = (Knot(0, 0), Knot(40, 30), Knot(140, 30), Knot(200, 90))
  expect open_curve([first, from.straight().pinned(1, 1), to, last])
    == open_curve([first, from.pinned(1, 1), to.pinned(1, 0), last])
  expect open_curve([first, from.straight(), to.pinned(1, 1), last])
    == open_curve([first, from.pinned(1, 0), to.pinned(1, 1), last])
}

test "a pin along a marked stretch's line changes nothing" {
  (first, from, to, last) = (Knot(0, 0), Knot(40, 30).straight(), Knot(140, 80), Knot(200, 90))
  expect open_curve([first, each(from, from.pinned(2, 1)), each(to, to.pinned(2, 1)), last])
    == open_curve([first, from, to, last])
}

test "a pin on the outer copy of a repeat leaves the line straight" {
  pieces = open_curve([Knot(0, 0).straight(), Knot(3, 0), Knot(3, 0).pinned(0, 1), Knot(6, 0)])
  expect_handles(pieces, [[1.0, 0.0, 2.0, 0.0], [3.0, 0.0, 3.0, 0.0], [3.0, 2.0, 6.0, 2.0]], 1e-14)
}

test "where two marked stretches meet at an angle, the second bends to flow out of the first" {
  pieces = open_curve([Knot(0, 0).straight(), Knot(3, 0).straight(), Knot(3, 3), Knot(0, 6)])
  expect pieces
    == open_curve([Knot(0, 0), Knot(3, 0).pinned(1, 0), Knot(3, 3).pinned(0, 1), Knot(0, 6)])
}

test "a square that's marked on every side bends on every side, unless its knots are corners" {
  knots = [Knot(0, 0), Knot(100, 0), Knot(100, 100), Knot(0, 100)].map(knot => knot.straight())
  bent = closed_curve(knots)
  expect bent.all(p => (p.end - p.start).cross(p.start_handle - p.start).abs() > 1.0)
  expect_handles(bent[..1], [[0.0, -50.3724, 60.6186, 0.0]], 5e-5)
  expect hobby.measure_closed(bent).length().is_near(474.3175, 5e-5)

  square = closed_curve(knots.map(knot => knot.corner()))
  expect square.all(p => (p.end - p.start).cross(p.start_handle - p.start) == 0.0)
  expect hobby.measure_closed(square).length() == 400.0
}

test "two points and one mark make a flat loop, and a third point makes a D" {
  flat = closed_curve([Knot(0, 0).straight(), Knot(100, 0)])
  expect flat.all(piece => piece.start_handle.y.abs() < 1e-9 and piece.end_handle.y.abs() < 1e-9)

  d = closed_curve([Knot(0, 0).corner().straight(), Knot(100, 0).corner(), Knot(50, 50)])
  expect d[0].start_handle.y == 0.0 and d[0].end_handle.y == 0.0
  expect is_near(d[1].start_handle, point(100, 27.6142), 5e-5)
  expect is_near(d[2].end_handle, point(0, 27.6142), 5e-5)
}

test "two marked stretches are both straight if they're in line, or meet at a corner" {
  in_line = open_curve([Knot(0, 0).straight(), Knot(3, 3).straight(), Knot(9, 9), Knot(9, 0)])
  expect_handles(in_line[..2], [[1.0, 1.0, 2.0, 2.0], [5.0, 5.0, 7.0, 7.0]], 1e-14)

  bent = open_curve([Knot(0, 0).straight(), Knot(3, 0).straight().corner(), Knot(3, 3), Knot(0, 6)])
  expect_handles(bent[..2], [[1.0, 0.0, 2.0, 0.0], [3.0, 1.0, 3.0, 2.0]], 1e-14)
}

test "a line that's too long for a float is refused as an overflow, and not as a bad pin" {
  knots = [Knot(-1e308, 1e300), Knot(-1e308, 0).straight(), Knot(1e308, 0), Knot(1e308, 1e300)]
  expect open_curve(knots) fails :overflow
  expect closed_curve(knots) fails :overflow
}
