// Where a piece leaves a node.
import ../hobby { MeasureProblem, Node, Piece }
import ../solver/plane { Point }
import ./bezier { controls_of }
import ./polynomial { Crossing, Polynomial }
import ./scale { scale_for, scaled_gap, scaled_step }

// A piece that only touches an edge can seem to pass it by this share of its coordinates.
const rounding_share = 1e-15

pub fn check_node(node: Node) fails MeasureProblem {
  match node {
    :circle(center, radius) => {
      if not (center.is_finite() and radius.is_finite()) { fail :not_finite }
      if radius < 0.0 { fail :negative_radius }
    }
    :box(least, greatest) => {
      if not (least.is_finite() and greatest.is_finite()) { fail :not_finite }
      if least.x > greatest.x or least.y > greatest.y { fail :inverted_box }
    }
  }
}

pub fn contains(node: Node, point: Point) -> Bool {
  match node {
    :circle(center, radius) => (point.x - center.x).hypot(point.y - center.y) <= radius
    :box(least, greatest) => least.x <= point.x <= greatest.x and least.y <= point.y <= greatest.y
  }
}

// What a piece that starts in a node does.
pub type Exit =
  | stays
  // It leaves, and is clear of the edge before its end.
  | clears(Crossing)
  // It leaves at this `t`, but isn't clear of the edge before its end. The curve may be on that
  // edge for some pieces more.
  | lingers(F64)

pub fn exit_from(node: Node, piece: Piece) -> Exit {
  // A node is convex, and a piece stays among its control points.
  controls = controls_of(piece)
  if controls.all(point => contains(node, point)) { return :stays }

  found = match node {
    :circle(center, radius) => {
      (excess, slack) = excess_over_circle(controls, center, radius)
      excess.first_crossing(slack)
    }
    :box(least, greatest) => exit_from_box(controls, least, greatest)
  }

  match found {
    some(crossing) if crossing.clear < 1.0 => :clears(crossing)
    some(crossing) => :lingers(crossing.edge)
    // A knot that's outside has left, even if rounding could account for it.
    none => if contains(node, piece.end) { :stays } else { :lingers(1.0) }
  }
}

// For a piece that starts where the curve has left the node, returns the `t` by which it's surely
// off the edge, on either side. A knot is surely outside a box, but a circle's edge has rounding.
pub fn off_edge(node: Node, piece: Piece) -> F64? {
  :circle(center, radius) = node else return 0.0
  (excess, slack) = excess_over_circle(controls_of(piece), center, radius)
  [excess, excess.negated()].filter_map(side => side.first_crossing(slack)?.clear).min_by(t => t)
}

fn exit_from_box(controls: [Point; 4], least: Point, greatest: Point) -> Crossing? {
  // A handle is put along a rounded direction, so its x has rounding from the y's, and the reverse.
  [a, b, c, d] = controls
  largest = a.abs().max(b.abs()).max(c.abs()).max(d.abs()).max_abs_component()
  exits = [
    exit_over([a.x, b.x, c.x, d.x], greatest.x, largest),
    exit_over([a.y, b.y, c.y, d.y], greatest.y, largest),
    exit_over([-a.x, -b.x, -c.x, -d.x], -least.x, largest),
    exit_over([-a.y, -b.y, -c.y, -d.y], -least.y, largest),
  ]

  // Until it's clear of a side, the piece is still on it, and may leave by another.
  exits.filter_map(exit => exit).min_by(exit => exit.clear)
}

// Returns where one coordinate of a piece first goes above an edge.
fn exit_over(controls: [F64; 4], edge: F64, largest: F64) -> Crossing? {
  var furthest = 0.0
  for control in controls { furthest = max(furthest, (control - edge).abs()) }

  scale = scale_for(furthest)
  var coefficients = [0.0; 7]
  for at, control in controls { coefficients[at] = scaled_gap(edge, control, scale) }
  Polynomial { coefficients, degree: 3 }.first_crossing(rounding_share * (largest * scale))
}

// Returns a polynomial that's above 0 where a piece is outside, and how much of it may be rounding.
fn excess_over_circle(controls: [Point; 4], center: Point, radius: F64) -> (Polynomial, F64) {
  var furthest = 0.0, offsets = controls
  for point in controls {
    furthest = max(furthest, (point - center).max_abs_component())
  }

  scale = scale_for(furthest)
  for edit offset in offsets { offset = scaled_step(center, offset, scale) }

  // This is the squared distance from the center, and then that less the squared radius.
  [a, b, c, d] = offsets
  var coefficients = [
    a.dot(a),
    a.dot(b),
    (2.0 * a.dot(c) + 3.0 * b.dot(b)) / 5.0,
    (a.dot(d) + 9.0 * b.dot(c)) / 10.0,
    (2.0 * b.dot(d) + 3.0 * c.dot(c)) / 5.0,
    c.dot(d),
    d.dot(d),
  ]

  reach = radius * scale
  margin = rounding_share * (center.max_abs_component() * scale + reach)
  for edit coefficient in coefficients { coefficient -= reach * reach }
  (Polynomial { coefficients, degree: 6 }, margin * (2.0 * reach + margin))
}
