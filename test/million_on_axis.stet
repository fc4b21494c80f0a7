// Measures gentle curves that settle onto an axis, and finds a spot on each of their pieces. Each
// step may take up to twice as long as it does with the same points moved off the axis.
import hobby { Knot, Point }

data Times { measuring: Duration, spots: Duration }

fn times_of(pieces: [hobby.Piece]) -> Times {
  own = copy pieces
  start = Clock.monotonic()
  curve = hobby.measure_open(own)
  measured = Clock.monotonic()
  for step in 0..pieces.size {
    spot = curve.spot(curve.length() * (F64(step) + 0.37) / F64(pieces.size))
    if not spot.point.is_finite() or spot.direction is none { panic("spot {step} is wrong") }
  }

  Times { measuring: measured - start, spots: Clock.monotonic() - measured }
}

fn Times.best(self, other: Times) -> Times {
  Times { measuring: min(@measuring, other.measuring), spots: min(@spots, other.spots) }
}

// The two curves take turns, and each one's best times count, so a busy machine can't fail this.
fn keeps_pace(name: Str, knots: [Knot], shift: Point) -> Bool {
  on_axis = hobby.open_curve(knots)
  off_axis = hobby.open_curve(knots.map(knot => Knot { ..knot, point: knot.point + shift }))
  var on = times_of(on_axis), off = times_of(off_axis)
  for _ in 0..5 {
    if on.is_within_twice(off) { break }
    on = on.best(times_of(on_axis))
    off = off.best(times_of(off_axis))
  }

  Console.print("{name}{if on.is_within_twice(off) { "" } else { ": TOO SLOW" }}")
  Console.print("  measuring: {on.measuring}, against {off.measuring}")
  Console.print("  spots: {on.spots}, against {off.spots}")
  on.is_within_twice(off)
}

fn Times.is_within_twice(self, other: Times) -> Bool {
  @measuring <= other.measuring * 2 and @spots <= other.spots * 2
}

fn settling(count: Size, tension: F64) -> List<Knot> {
  List.filled_by(count, at => Knot(F64(at), if at == 0 { 1.0 } else { 0.0 }).with_tension(tension))
}

// Tries a curve that's near the x axis, and then the same curve turned onto the y axis.
fn keeps_pace_on_both_axes(name: Str, knots: [Knot]) -> Bool {
  turned = knots.map(knot => Knot { ..knot, point: knot.point.perpendicular() })
  along_x = keeps_pace("{name}, along x", knots, Point { x: 0.0, y: 100.0 })
  keeps_pace("{name}, along y", turned, Point { x: 100.0, y: 0.0 }) and along_x
}

fn main() -> u8 {
  million = settling(1_000_000, 0.75)
  length = hobby.measure_open(hobby.open_curve(million)).length()
  var passes: List<Bool> = [length.is_near(999999.5753, 5e-5)]
  passes.push(keeps_pace("a million points", million, Point { x: 0.0, y: 100.0 }))

  for tension in [0.75, 0.8, 0.9, 1.0] {
    for step in [1e-3, -1.0, 1e6] {
      knots = settling(20_000, tension).map(knot => Knot { ..knot, point: knot.point * step })
      passes.push(keeps_pace_on_both_axes("tension {tension}, steps of {step}", knots))
    }
  }

  // A height is slow to work with if it, or its square, is under about 1e-308.
  for height in [1e-20, 1e-100, 1e-155, 1e-160, 1e-200, 1e-305, 1e-310, 1e-320] {
    knots = List.filled_by(20_000, at => Knot(F64(at), height * F64(at).sin()))
    passes.push(keeps_pace_on_both_axes("a ripple of {height}", knots))
  }

  if passes.all(passed => passed) { 0 } else { 1 }
}
