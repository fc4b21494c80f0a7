// Draws a circle through a million points, open and closed, with and without pins. It prints the
// time that each takes, and checks every handle to see that errors do not build up. Then it
// does the same with every other stretch marked straight.
import hobby { Knot, Piece }
import math { tau }

const count = 1_000_000
const radius = 1e6

// Pins every knot whose position is a multiple of `pin_spacing` along the circle.
fn circle(pin_spacing: Int?) -> List<Knot> {
  List.filled_by(count, at => {
    angle = tau * F64(at) / F64(count)
    knot = Knot(radius * angle.cos(), radius * angle.sin())
    is_pinned = pin_spacing is some(spacing) and at % spacing == 0
    if is_pinned { knot.pinned(-angle.sin(), angle.cos()) } else { knot }
  })
}

// On so short an arc, each handle is on the tangent, a third of the arc's length from its endpoint.
fn is_on_circle(piece: Piece) -> Bool {
  reach = tau / F64(count) / 3.0
  start_handle = piece.start + piece.start.perpendicular() * reach
  end_handle = piece.end - piece.end.perpendicular() * reach
  (piece.start_handle - start_handle).length() < 1e-8
    and (piece.end_handle - end_handle).length() < 1e-8
}

fn draws_lines(is_closed: Bool) -> Bool {
  var knots = circle(none)
  for at in 0..count by 2 { knots[at] = knots[at].straight() }
  start = Clock.monotonic()
  pieces = if is_closed { hobby.closed_curve(knots) } else { hobby.open_curve(knots) }
  Console.print("{if is_closed { "closed" } else { "open" }}, lines: {Clock.monotonic() - start}")

  // The steps are equal, so the handles on both sides of a line's end are a third of it away.
  for at in 2..count - 2 by 2 {
    (before, line, after) = (pieces[at - 1], pieces[at], pieces[at + 1])
    third = (line.end - line.start) / 3.0
    misses = [
      line.start - third - before.end_handle,
      line.start + third - line.start_handle,
      line.end - third - line.end_handle,
      line.end + third - after.start_handle,
    ]

    if not misses.all(miss => miss.length() < 1e-8) { return false }
  }

  true
}

fn main() -> u8 {
  for (name, pin_spacing) in [("no pins", none), ("few pins", some(1000)), ("all pins", some(1))] {
    knots = circle(pin_spacing)
    for is_closed in [false, true] {
      start = Clock.monotonic()
      pieces = if is_closed { hobby.closed_curve(knots) } else { hobby.open_curve(knots) }
      Console.print(
        "{if is_closed { "closed" } else { "open" }}, {name}: {Clock.monotonic() - start}"
      )

      if pieces.size != (if is_closed { count } else { count - 1 })
          or not pieces.all(is_on_circle) {
        Log.line("that curve isn't the circle")
        return 1
      }
    }
  }

  for is_closed in [false, true] {
    if not draws_lines(is_closed) {
      Log.line("that curve doesn't flow along its lines")
      return 1
    }
  }

  0
}
