// Makes the curve flow into each stretch that's marked straight, and out of it, by pinning the
// line's direction at its ends.
import ../hobby { Knot }
import ./path { is_break }
import ./ring { following, preceding }

// Returns the knots with those pins. Each marked stretch is then a run by itself.
pub fn with_pins(knots: [Knot], is_closed: Bool) -> List<Knot> {
  size = knots.size
  List.filled_by(size, at => {
    if not is_closed and (at == 0 or at == size - 1) { return knots[at] }
    steered(knots[preceding(at, size)], knots[at], knots[following(at, size)])
  })
}

fn steered(before: Knot, knot: Knot, after: Knot) -> Knot {
  // A pin is kept, and nothing flows through a corner or a repeat.
  if is_break(before, knot, after) { return knot }

  // Two lines that meet at an angle would make a kink, so the first one steers both.
  if before.is_straight {
    return Knot { ..knot, join: :pinned(knot.point - before.point) }
  }

  if knot.is_straight { Knot { ..knot, join: :pinned(after.point - knot.point) } } else { knot }
}
