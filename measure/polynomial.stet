// Polynomials on the range from 0 to 1, in Bernstein form. One never rises above its largest
// coefficient, and equals its first and last at the two ends.

pub type Degree = Int where 0 <= it <= 6

// Only the coefficients up to the degree are used.
pub data Polynomial { coefficients: [F64; 7], degree: Degree }

// Something passes a limit at `edge`, and by `clear` it's further past than rounding could account
// for. On a polynomial or a piece these are `t`s, and on a whole curve they're distances.
pub data Crossing { edge: F64, clear: F64 }

// Returns where it first crosses 0 on its way to more than `slack`. Between its turning points it
// goes only one way, so no crossing is missed, however brief.
pub fn Polynomial.first_crossing(self, slack: F64) -> Crossing? {
  if @coefficients[..=@degree].all(coefficient => coefficient <= slack) { return none }

  var low = 0.0
  for high in @turning_points() {
    if @value(high) > slack {
      edge = if @value(low) > 0.0 { low } else { @root(low, high) }
      return Crossing { edge, clear: @passing(slack, edge, high) }
    }

    low = high
  }

  none
}

pub fn Polynomial.negated(self) -> Polynomial {
  var coefficients = @coefficients
  for edit coefficient in coefficients { coefficient = -coefficient }
  Polynomial { ..self, coefficients }
}

// Returns them in order, and then 1. Each derivative crosses 0 at most once between the roots
// of the next, so this works up from the last.
fn Polynomial.turning_points(self) -> List<F64> {
  var points: List<F64> = [1.0]

  // Most pieces head steadily out of a node, and need no search.
  if @coefficients[..=@degree].is_sorted() { return points }

  for order in reverse 1..@degree {
    slope = @derivative(order)
    var roots = List<F64>(), low = 0.0
    for high in points {
      if (slope.value(low) > 0.0) != (slope.value(high) > 0.0) { roots.push(slope.root(low, high)) }

      low = high
    }

    points = roots + [1.0]
  }

  points
}

// This leaves out a positive factor.
fn Polynomial.derivative(self, order: Degree) -> Polynomial {
  require order <= @degree

  var coefficients = @coefficients
  for round in 0..order {
    for at in 0..@degree - round { coefficients[at] = coefficients[at + 1] - coefficients[at] }
  }

  Polynomial { coefficients, degree: @degree - order }
}

fn Polynomial.value(self, t: F64) -> F64 {
  var values = @coefficients
  for count in reverse 1..=@degree {
    for at in 0..count { values[at] = values[at] * (1.0 - t) + values[at + 1] * t }
  }

  values[0]
}

// This many halvings narrow the whole range to 2^-54, which is less than the step between floats
// just under 1.
const root_halvings = 54

// Returns where it crosses 0. It has to be above 0 at just one of the two ends.
fn Polynomial.root(self, from: F64, to: F64) -> F64 {
  ends_above = @value(to) > 0.0
  var low = from, high = to
  for _ in 0..root_halvings {
    middle = (low + high) / 2.0
    if (@value(middle) > 0.0) == ends_above { high = middle } else { low = middle }
  }

  high
}

// A search by exponent can't start from 0, so it starts a little under the 2^-54 to which a root is
// known.
const shortest_step = 1e-17

// The longest step is at most 1e17 times the shortest. Each halving takes that ratio's square root,
// and this many bring it under 1.04.
const exponent_halvings = 10

// Returns where it has passed `slack`, at most 4% too far from `from`. That may be a few floats on
// or most of the range, so this halves the exponent of the step.
fn Polynomial.passing(self, slack: F64, from: F64, to: F64) -> F64 {
  var short = shortest_step, long = to - from
  for _ in 0..exponent_halvings {
    step = (short * long).sqrt()
    if @value(from + step) > slack { long = step } else { short = step }
  }

  from + long
}
