// Measures three curves of a million pieces, finds a million spots on each, and cuts each between
// nodes. It prints the time that each step takes, and checks every spot.
import hobby { Knot, Node, Point }
import math { tau }

const count = 1_000_000
const radius = 1e6

fn timed<T>(name: Str, step: fn() -> T fails hobby.MeasureProblem) -> T {
  start = Clock.monotonic()
  result = step()
  Console.print("  {name}: {Clock.monotonic() - start}")
  result
}

// Returns whether the curve has this length, and each spot is where `expected` puts that share of
// it. The curve has to stay on the node's edge or inside it.
fn holds(knots: [Knot], length: F64, node: Node, expected: fn(F64) -> Point) -> Bool {
  pieces = hobby.open_curve(knots)
  curve = timed("measuring", () => hobby.measure_open(pieces))
  worst = timed("spots", () => {
    var miss = 0.0
    for step in 0..count {
      // The spots jump about, so that no cache helps.
      share = (F64(step) * 0.6180339887498949).floor_mod(1.0)
      miss = max(miss, (curve.spot(share * length).point - expected(share)).length())
    }

    miss
  })

  part = timed("a part", () => curve.part(0, 2.0 * length))
  outside = timed("a node", () => curve.between(end: node))
  curve.length().is_near(length, 1e-11 * length)
    and worst <= 2e-10 * length
    and part == pieces
    and outside.is_empty()
}

fn on_circle(share: F64) -> Point {
  Point { x: (tau * share).cos(), y: (tau * share).sin() } * radius
}

fn follows_circle() -> Bool {
  knots = List.filled_by(count + 1, at => Knot { point: on_circle(F64(at) / F64(count)) })
  holds(knots, tau * radius, hobby.circle(0, 0, radius + 1e-7), on_circle)
}

// Each piece all but stops at both ends, which makes it slow to measure.
fn follows_tight_line() -> Bool {
  knots = List.filled_by(count + 1, at => Knot(F64(at), 0).with_tension(1e20))
  length = F64(count)
  holds(knots, length, hobby.box(0, 0, length, 0), share => Point { x: share * length, y: 0.0 })
}

// Each piece goes back by `overshoot`, on to that far past its end, and back again.
fn follows_cusps() -> Bool {
  knots = List.filled_by(count + 1, at => Knot(F64(at), 0).pinned(-1, 0))
  t = (1.0 - (F64(5) / 13.0).sqrt()) / 2.0
  overshoot = 12.0 * t * (1.0 - t) * (1.0 - t) - 15.0 * t * t * (1.0 - t) - t * t * t
  each_length = 1.0 + 4.0 * overshoot
  holds(knots, each_length * F64(count), hobby.circle(0, 0, F64(count) + 2.0), share => {
    whole = (share * F64(count)).floor()
    along = (share * F64(count) - whole) * each_length
    x = min(max(-along, along - 2.0 * overshoot), 1.0 + each_length - along)
    Point { x: whole + x, y: 0.0 }
  })
}

fn main() -> u8 {
  Console.print("a circle")
  if not follows_circle() { return 1 }
  Console.print("a tight line")
  if not follows_tight_line() { return 1 }
  Console.print("a line that doubles back twice in each piece")
  if not follows_cusps() { return 1 }
  0
}
