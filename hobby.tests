// How a knot is built and refused, and how problems are worded. The other tests are in tests/, in a
// file for each subject.
test "a tension is kept, whether it's set before or after the join" {
  (knot, point) = (Knot(2, 5), Point { x: 2.0, y: 5.0 })
  pinned = Knot { point, join: :pinned(Point { x: 3.0, y: -4.0 }), tension: 7.0 }
  expect knot.with_tension(7).pinned(3, -4) == pinned
  expect knot.pinned(3, -4).with_tension(7) == pinned

  corner = Knot { point, join: :corner, tension: 7.0 }
  expect knot.with_tension(7).corner() == corner
  expect knot.corner().with_tension(7) == corner
}

test "a straight mark replaces nothing, and nothing that's set later removes it" {
  knot = Knot(2, 5)
  expect not knot.is_straight and knot.straight().straight() == Knot { ..knot, is_straight: true }
  expect knot.straight().corner() == Knot { ..knot, join: :corner, is_straight: true }
  expect knot.corner().straight() == knot.straight().corner()
  expect knot.pinned(3, -4).straight() == knot.straight().pinned(3, -4)
  expect knot.with_tension(7).straight() == knot.straight().with_tension(7)
}

test "the last join or tension to be set wins" {
  knot = Knot(2, 5)
  expect knot.pinned(1, 0).corner().join is :corner
  expect knot.corner().pinned(1, 0).join == :pinned(Point { x: 1.0, y: 0.0 })
  expect knot.pinned(0, 1).pinned(1, 0).join == :pinned(Point { x: 1.0, y: 0.0 })
  expect knot.with_tension(7).with_tension(2).tension == 2.0
}

test "a point that isn't finite is refused" {
  bad = each(F64.nan(), F64.infinity(), -F64.infinity())
  knots = [Knot(0, 0), each(Knot(bad, 1), Knot(1, bad))]
  expect open_curve(knots) fails :bad_point(1)
  expect closed_curve(knots) fails :bad_point(1)
}

test "a pin with no direction is refused" {
  (dx, dy) = each((0.0, 0.0), (-0.0, 0.0), (F64.nan(), 1.0), (1.0, F64.infinity()))
  knots = [Knot(0, 0).pinned(dx, dy), Knot(1, 1)]
  expect open_curve(knots) fails :bad_direction(0)
  expect closed_curve(knots) fails :bad_direction(0)
}

test "a tension that's too low or isn't finite is refused, even where it would have no effect" {
  tension = each(0.7499, 0.0, -1.0, F64.nan(), F64.infinity())
  knots = [Knot(0, 0), Knot(1, 1), Knot(2, 0).with_tension(tension)]
  expect open_curve(knots) fails :bad_tension(2)
  expect closed_curve(knots) fails :bad_tension(2)
}

test "the first invalid knot is reported, whatever is wrong with those after it" {
  (bad_point, bad_pin) = (Knot(F64.nan(), 0), Knot(1, 1).pinned(0, 0))
  bad_tension = Knot(2, 2).with_tension(0.5)
  (first, problem) = each(
    (bad_point, Problem.bad_point(1)),
    (bad_pin, Problem.bad_direction(1)),
    (bad_tension, Problem.bad_tension(1)),
  )

  // A loop is drawn from its first corner, but its knots are still counted from the list's start.
  knots = [Knot(0, 0), first, Knot(5, 0).corner(), each(bad_point, bad_pin, bad_tension)]
  expect open_curve(knots) fails reported and reported == problem
  expect closed_curve(knots) fails reported and reported == problem
}

test "a knot's point is reported before its pin, and its pin before its tension" {
  expect open_curve([Knot(F64.nan(), 0).pinned(0, 0).with_tension(0)]) fails :bad_point(0)
  expect open_curve([Knot(0, 0).pinned(0, 0).with_tension(0)]) fails :bad_direction(0)
}

fn message(problem: Problem) -> Text { "{problem}" }

test message {
  :bad_point(3)     => "knot 3 needs finite coordinates"
  :bad_direction(0) => "knot 0 needs a pinned direction that is finite and isn't zero"
  :bad_tension(1)   => "knot 1 needs a finite tension of at least 0.75"
  :overflow         => "the curve is too large for 64-bit floats"
}

fn measure_message(problem: MeasureProblem) -> Text { "{problem}" }

test measure_message {
  :bad_piece(2)    => "piece 2 needs finite coordinates"
  :gap(3)          => "piece 3 doesn't start where the one before it ends"
  :too_long        => "the curve's length is too large for a 64-bit float"
  :not_finite      => "a distance, or a number in a node, has to be finite"
  :backward        => "a part's second distance can't be below its first"
  :negative_radius => "a circle's radius can't be negative"
  :inverted_box    => "a box's least x or y can't be above its greatest"
  :no_knots        => "a curve with no knots has no spots or parts"
}
