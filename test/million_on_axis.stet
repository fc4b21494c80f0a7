// Measures a million gentle pieces that settle onto an axis, and finds a million spots on them.
// Each step may take up to twice as long as it does with the same points moved off the axis.
import hobby { Knot, Point }

data Times { measuring: Duration, spots: Duration }

fn times_of(pieces: [hobby.Piece]) -> Times {
  own = copy pieces
  start = Clock.monotonic()
  curve = hobby.measure_open(own)
  measured = Clock.monotonic()
  for step in 0..pieces.size {
    spot = curve.spot(curve.length() * (F64(step) + 0.37) / F64(pieces.size))
    if not spot.point.is_finite() or spot.direction is none { panic("spot {step} is wrong") }
  }

  Times { measuring: measured - start, spots: Clock.monotonic() - measured }
}

fn Times.best(self, other: Times) -> Times {
  Times { measuring: min(@measuring, other.measuring), spots: min(@spots, other.spots) }
}

// The two curves take turns, and each one's best times count, so a busy machine can't fail this.
fn keeps_pace(name: Str, knots: [Knot], shift: Point) -> Bool {
  on_axis = hobby.open_curve(knots)
  off_axis = hobby.open_curve(knots.map(knot => Knot { ..knot, point: knot.point + shift }))
  var on = times_of(on_axis), off = times_of(off_axis)
  for _ in 0..5 {
    if on.is_within_twice(off) { break }
    on = on.best(times_of(on_axis))
    off = off.best(times_of(off_axis))
  }

  Console.print("{name}: measuring {on.measuring} against {off.measuring}")
  Console.print("{name}: spots {on.spots} against {off.spots}")
  on.is_within_twice(off)
}

fn Times.is_within_twice(self, other: Times) -> Bool {
  @measuring <= other.measuring * 2 and @spots <= other.spots * 2
}

fn settling(count: Size, tension: F64) -> List<Knot> {
  List.filled_by(count, at => Knot(F64(at), if at == 0 { 1.0 } else { 0.0 }).with_tension(tension))
}

fn main() -> u8 {
  knots = settling(1_000_000, 0.75)
  if not hobby.measure_open(hobby.open_curve(knots)).length().is_near(999999.5753, 5e-5) {
    return 1
  }

  if not keeps_pace("a million points", knots, Point { x: 0.0, y: 100.0 }) { return 1 }
  0
}
