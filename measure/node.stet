// Where a piece leaves a node.
import arrays

import ../hobby { MeasureProblem, Node, Piece }
import ../solver/plane { Point }
import ./bezier { controls_of }
import ./polynomial { Polynomial }
import ./scale { scale_for, scaled_gap, scaled_step }

// A piece that only touches an edge can seem to pass it by this share of its coordinates.
const rounding = 1e-15

pub fn check_node(node: Node) fails MeasureProblem {
  match node {
    :circle(center, radius) => {
      if not (center.is_finite() and radius.is_finite()) { fail :not_finite }
      if radius < 0.0 { fail :negative_radius }
    }
    :box(least, greatest) => {
      if not (least.is_finite() and greatest.is_finite()) { fail :not_finite }
      if least.x > greatest.x or least.y > greatest.y { fail :inverted_box }
    }
  }
}

pub fn contains(node: Node, point: Point) -> Bool {
  match node {
    :circle(center, radius) => (point.x - center.x).hypot(point.y - center.y) <= radius
    :box(least, greatest) => least.x <= point.x <= greatest.x and least.y <= point.y <= greatest.y
  }
}

// Returns the `t` at which a piece that starts in the node first leaves it, if it does.
pub fn exit_from(node: Node, piece: Piece) -> F64? {
  // A node is convex, and a piece stays among its control points.
  controls = controls_of(piece)
  if controls.all(point => contains(node, point)) { return none }

  exit = match node {
    :circle(center, radius) => exit_from_circle(controls, center, radius)
    :box(least, greatest) => exit_from_box(controls, least, greatest)
  }

  if exit is none and not contains(node, piece.end) { 1.0 } else { exit }
}

fn exit_from_box(controls: [Point; 4], least: Point, greatest: Point) -> F64? {
  exits = [
    exit_over(arrays.map(controls, point => point.x), greatest.x),
    exit_over(arrays.map(controls, point => point.y), greatest.y),
    exit_over(arrays.map(controls, point => -point.x), -least.x),
    exit_over(arrays.map(controls, point => -point.y), -least.y),
  ]

  exits.filter_map(exit => exit).min_by(t => t)
}

// Returns where one coordinate of a piece first goes above an edge.
fn exit_over(controls: [F64; 4], edge: F64) -> F64? {
  scale = scale_for(largest_of(arrays.map(controls, control => control - edge)))
  [a, b, c, d] = arrays.map(controls, control => scaled_gap(edge, control, scale))
  excess = Polynomial { coefficients: [a, b, c, d, 0.0, 0.0, 0.0], degree: 3 }
  excess.first_rise(rounding * (largest_of(controls) * scale))
}

fn exit_from_circle(controls: [Point; 4], center: Point, radius: F64) -> F64? {
  offsets = arrays.map(controls, point => (point - center).max_abs_component())
  scale = scale_for(largest_of(offsets))
  [a, b, c, d] = arrays.map(controls, point => scaled_step(center, point, scale))
  squared_distance = [
    a.dot(a),
    a.dot(b),
    (2.0 * a.dot(c) + 3.0 * b.dot(b)) / 5.0,
    (a.dot(d) + 9.0 * b.dot(c)) / 10.0,
    (2.0 * b.dot(d) + 3.0 * c.dot(c)) / 5.0,
    c.dot(d),
    d.dot(d),
  ]

  reach = radius * scale
  margin = rounding * (center.max_abs_component() * scale + reach)
  coefficients = arrays.map(squared_distance, square => square - reach * reach)
  Polynomial { coefficients, degree: 6 }.first_rise(margin * (2.0 * reach + margin))
}

fn largest_of(numbers: [F64; 4]) -> F64 {
  max(max(numbers[0].abs(), numbers[1].abs()), max(numbers[2].abs(), numbers[3].abs()))
}
