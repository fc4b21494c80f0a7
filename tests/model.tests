// Compares the package with a slow, plain version of Hobby's method. The model doesn't split the
// path. It has two unknown angles for each piece, and solves for them all in one dense system.
import hobby { Knot, Point }
import math { pi }

import ./support/generated { Sketch, knots_of }
import ./support/helpers { curve, expect_handles, is_repeat }

type Model { knots: List<Knot>, is_closed: Bool }

fn Model.count(self) -> Int {
  if @is_closed or @knots.size < 2 { @knots.size } else { @knots.size - 1 }
}

// Positions wrap around.
fn Model.knot(self, at: Int) -> Knot { @knots[at.floor_mod(@knots.size)] }
fn Model.chord(self, at: Int) -> Point { @knot(at + 1).point - @knot(at).point }
fn Model.is_dot(self, at: Int) -> Bool { is_repeat(@knot(at).point, @knot(at + 1).point) }

fn Model.is_line(self, at: Int) -> Bool { @knot(at).is_straight and not @is_dot(at) }

// These are the columns of a piece's two angles with its chord.
fn Model.theta(self, at: Int) -> Int { 2 * at.floor_mod(@count()) }
fn Model.phi(self, at: Int) -> Int { @theta(at) + 1 }

// Whether nothing says which way the curve goes at a knot.
fn Model.is_free(self, at: Int) -> Bool {
  is_end = not @is_closed and (at == 0 or at == @count())
  match @knot(at).join {
    :pinned(_) => false
    :corner => true
    :smooth => is_end or @is_dot(at - 1) or @is_dot(at)
  }
}

// The sum of the terms, each a column and its factor, equals the total.
type Equation { terms: List<(Int, F64)>, total: F64 = 0.0 }

// The mock curvature of a piece, at the end whose angle is in the column `near`.
fn Model.curvature(self, at: Int, near: Int) -> List<(Int, F64)> {
  (tension, length) = (@knot(at).tension, @chord(at).length())
  [
    (@theta(at), 2.0 * tension / length),
    (@phi(at), 2.0 * tension / length),
    (near, -6.0 * tension * tension / length),
  ]
}

fn equal(left: List<(Int, F64)>, right: List<(Int, F64)>) -> Equation {
  Equation { terms: left + right.map(((column, factor)) => (column, -factor)) }
}

fn fixed(column: Int, total: F64) -> Equation { Equation { terms: [(column, 1.0)], total } }

fn Model.start_equation(self, at: Int) -> Equation {
  if @is_dot(at) or (@is_free(at) and @is_free(at + 1)) { return fixed(@theta(at), 0.0) }
  if @knot(at).join is :pinned(pin) { return fixed(@theta(at), turn(@chord(at), pin)) }
  if @is_line(at - 1) and not @is_free(at) {
    return fixed(@theta(at), turn(@chord(at), @chord(at - 1)))
  }

  if @is_line(at) { return fixed(@theta(at), 0.0) }
  if @is_free(at) {
    return equal(@curvature(at, @theta(at)), @curvature(at, @phi(at)))
  }

  Equation {
    terms: [(@phi(at - 1), 1.0), (@theta(at), 1.0)],
    total: -turn(@chord(at - 1), @chord(at)),
  }
}

fn Model.end_equation(self, at: Int) -> Equation {
  if @is_dot(at) { return fixed(@phi(at), 0.0) }
  if @knot(at + 1).join is :pinned(pin) { return fixed(@phi(at), -turn(@chord(at), pin)) }
  if @is_line(at) { return fixed(@phi(at), 0.0) }
  if @is_line(at + 1) and not @is_free(at + 1) {
    return fixed(@phi(at), -turn(@chord(at), @chord(at + 1)))
  }

  other = if @is_free(at + 1) { at } else { at + 1 }
  equal(@curvature(at, @phi(at)), @curvature(other, @theta(other)))
}

// The tests' coordinates have so few bits that a U-turn is found exactly.
fn turn(from: Point, to: Point) -> F64 {
  if from.cross(to) == 0.0 and from.dot(to) < 0.0 { pi } else { from.cross(to).atan2(from.dot(to)) }
}

// Gauss-Jordan elimination, with the largest pivot first.
fn solve_dense(equations: [Equation]) -> List<F64> {
  size = equations.size
  var rows = equations.map(equation => {
    var row = List.filled(size, 0.0)
    for (column, factor) in equation.terms { row[column] += factor }

    // Unscaled, a stiff stretch's row would win pivots that it has almost no say in.
    largest = row.map(factor => factor.abs()).max() else panic("a row has no columns")
    row.push(equation.total)
    row.map(entry => entry / largest)
  })

  for column in 0..size {
    best = rows[column..].find_max_by(row => row[column].abs()) else panic("no rows are left")
    rows.swap(column, column + best)
    pivot_row = rows[column].map(entry => entry / rows[column][column])
    for edit row in rows {
      factor = row[column]
      for at in 0..=size { row[at] -= factor * pivot_row[at] }
    }

    rows[column] = pivot_row
  }

  rows.map(row => row[size])
}

fn velocity(theta: F64, phi: F64, tension: F64) -> F64 {
  (root_2, root_5) = (F64(2).sqrt(), F64(5).sqrt())
  sines = (theta.sin() - phi.sin() / 16.0) * (phi.sin() - theta.sin() / 16.0)
  above = 2.0 + root_2 * sines * (theta.cos() - phi.cos())
  below = 1.0 + (root_5 - 1.0) / 2.0 * theta.cos() + (3.0 - root_5) / 2.0 * phi.cos()
  min((above / (3.0 * below * tension)).abs(), 4.0)
}

fn Model.handles(self) -> List<[F64; 4]> {
  var equations = List<Equation>()
  for at in 0..@count() { equations.extend([@start_equation(at), @end_equation(at)]) }
  angles = solve_dense(equations)

  List.filled_by(@count(), at => {
    (theta, phi) = (angles[@theta(at)], angles[@phi(at)])
    (from, to, chord) = (@knot(at), @knot(at + 1), @chord(at))
    if @is_dot(at) { return [from.point.x, from.point.y, to.point.x, to.point.y] }

    heading = chord.y.atan2(chord.x)
    out = velocity(theta, phi, from.tension) * chord.length()
    back = velocity(phi, theta, from.tension) * chord.length()
    [
      from.point.x + out * (heading + theta).cos(),
      from.point.y + out * (heading + theta).sin(),
      to.point.x - back * (heading - phi).cos(),
      to.point.y - back * (heading - phi).sin(),
    ]
  })
}

test "the curve is the one that the model finds" (sketch: Sketch, is_closed: Bool) {
  knots = knots_of(sketch)
  expect_handles(curve(knots, is_closed), Model { knots, is_closed }.handles(), 1e-9)
}

test "a curve that has no pins or corners matches the model" (sketch: Sketch, is_closed: Bool) {
  marked = sketch.map(sketched => sketched.smooth())
  knots = each(marked, marked.map(knot => Knot { ..knot, is_straight: false }))
  expect_handles(curve(knots, is_closed), Model { knots, is_closed }.handles(), 1e-9)
}

// Moves a point off the grid, so that a U-turn, a straight line or a repeat becomes nearly one.
type Nudge { x: i8, y: i8, places: Places }

type Places = Int where 4 <= it <= 16

fn Nudge.offset(self) -> Point {
  Point { x: F64(@x).ldexp(-@places), y: F64(@y).ldexp(-@places) }
}

test "a curve whose points are off the grid matches the model" (
  sketch: Sketch,
  nudges: [Nudge; 14],
  is_closed: Bool,
) {
  var knots = knots_of(sketch)
  for at in 0..knots.size { knots[at].point += nudges[at].offset() }
  expect_handles(curve(knots, is_closed), Model { knots, is_closed }.handles(), 1e-9)
}

test "a curve whose stretches differ greatly in stiffness matches the model" {
  knots = [
    Knot(-44, -30).with_tension(10.8125),
    Knot(-37, 3.0 / 512.0).with_tension(6.625),
    Knot(-37, 0).with_tension(7.25),
    Knot(-36.9375, 0),
  ]

  expect_handles(hobby.open_curve(knots), Model { knots, is_closed: false }.handles(), 1e-11)
}

test "a curve whose next point or pin is nearly straight back or ahead matches the model" {
  miss = each(-1.0, 1.0) * each(1e-2, 1e-5, 1e-8, 1e-11, 1e-14)
  (along, is_closed) = (each(-0.5, 0.5), each(false, true))
  knots = each(
    [Knot(0, 0), Knot(1, 0), Knot(1.0 + along, miss)],
    [Knot(0, 0).pinned(along, miss), Knot(1, 0), Knot(2, 1)],
    [Knot(-1, 1), Knot(0, 0), Knot(1, 0).pinned(along, miss)],
  )

  expect_handles(curve(knots, is_closed), Model { knots, is_closed }.handles(), 1e-9)
}

// Three points in a row and one beside them make every kind of tie. The last point is a repeat of
// the second without being equal to it.
test "every path of four knots from a few points and joins matches the model" {
  points = [Knot(0, 0), Knot(2, 0), Knot(3, 0), Knot(1, 2), Knot(2.000000000001, 0)]
  choices = points + points.map(knot => knot.pinned(-1, 0)) + [Knot(2, 0).corner()]
  is_closed = each(false, true)
  for code in 0..choices.size.pow(4) {
    knots = List.filled_by(4, at => choices[code / choices.size.pow(at) % choices.size])
    expect_handles(curve(knots, is_closed), Model { knots, is_closed }.handles(), 1e-9)
  }
}

test "every path of four knots from a few points, joins and straight marks matches the model" {
  points = [Knot(0, 0), Knot(2, 0), Knot(3, 0), Knot(1, 2), Knot(2.000000000001, 0)]
  choices = points[..] + [Knot(2, 0).pinned(-1, 0), Knot(1, 2).pinned(1, 2), Knot(2, 0).corner()]
  (is_closed, marks) = (each(false, true), each(1..16))
  for code in 0..choices.size.pow(4) {
    knots = List.filled_by(4, at => {
      knot = choices[code / choices.size.pow(at) % choices.size]
      if (marks >> at) % 2 == 1 { knot.straight() } else { knot }
    })

    expect_handles(curve(knots, is_closed), Model { knots, is_closed }.handles(), 1e-9)
  }
}
