// Makes the curve flow into each stretch that's marked straight, and out of it, by pinning the
// line's direction at its ends.
import ../hobby {
  Knot, Piece, are_apart, is_repeat, flows_through, follows_pins, has_clear_handles,
  has_no_stray_kink, is_ordinary, joins_up,
}
import ./path { are_alike, is_break }
import ./ring { following, preceding }
import ./rounding { trig_is_accurate }

pub fn open_pieces(knots: [Knot]) -> List<Piece> {
  claim result.size == if knots.size < 2 { knots.size } else { knots.size - 1 }
  claim joins_up(result, knots)
  claim has_no_stray_kink(result, knots) and follows_pins(result, knots)
  claim if trig_is_accurate() and is_ordinary(knots) { has_clear_handles(result, knots) }

  path.open_pieces(with_pins(knots, false))
}

pub fn closed_pieces(knots: [Knot]) -> List<Piece> {
  claim result.size == knots.size and joins_up(result, knots)
  claim has_no_stray_kink(result, knots) and follows_pins(result, knots)
  claim if knots.size > 0 { flows_through(result[knots.size - 1], knots[0], result[0]) }
  claim if trig_is_accurate() and is_ordinary(knots) { has_clear_handles(result, knots) }

  path.closed_pieces(with_pins(knots, true))
}

// Returns the knots with those pins. Each marked stretch is then a run by itself.
fn with_pins(knots: [Knot], is_closed: Bool) -> List<Knot> {
  claim result.size == knots.size
  claim every at, knot in result { identical(knot, steered_at(knots, at, is_closed)) }
  claim every at, knot in knots { adds_at_most_a_pin(result[at], knot) }
  claim if is_ordinary(knots) { is_ordinary(result) }

  List.filled_by(knots.size, at => steered_at(knots, at, is_closed))
}

fn steered_at(knots: [Knot], at: Size, is_closed: Bool) -> Knot {
  require at < knots.size

  if not is_closed and (at == 0 or at == knots.size - 1) { return knots[at] }
  steered(knots[preceding(at, knots.size)], knots[at], knots[following(at, knots.size)])
}

fn steered(before: Knot, knot: Knot, after: Knot) -> Knot {
  claim if is_ordinary_step(before, knot) and is_ordinary_step(knot, after) { result.is_ordinary() }

  // A pin is kept, and nothing flows through a corner or a repeat.
  if is_break(before, knot, after) { return knot }

  // Two lines that meet at an angle would make a kink, so the first one steers both.
  if before.is_straight {
    return Knot { ..knot, join: :pinned(knot.point - before.point) }
  }

  if knot.is_straight { Knot { ..knot, join: :pinned(after.point - knot.point) } } else { knot }
}

spec fn adds_at_most_a_pin(knot: Knot, given: Knot) -> Bool {
  identical(knot, Knot { ..given, join: knot.join })
    and (identical(knot.join, given.join) or (given.join is :smooth and knot.join is :pinned(_)))
}

spec fn is_ordinary_step(from: Knot, to: Knot) -> Bool {
  from.is_ordinary()
    and to.is_ordinary()
    and (is_repeat(from.point, to.point) or are_apart(from.point, to.point))
}

// With no marks there are no pins to add, so `open_curve` can skip that.
pub proof fn unmarked_needs_no_pins(knots: [Knot]) {
  claim if not knots.any(knot => knot.is_straight) {
    identical(open_pieces(knots), path.open_pieces(knots))
  }

  if not knots.any(knot => knot.is_straight) { prove identical(with_pins(knots, false), knots) }
}

// This is path's lemma of the same name. It still holds, since no mark changes a pinned knot.
pub proof fn section_stands_alone(knots: [Knot], first: Size, last: Size, section: [Knot]) {
  require first < last < knots.size, are_alike(section, knots[first..last + 1])
  require first == 0 or knots[first].join is :pinned(_)
  require last == knots.size - 1 or knots[last].join is :pinned(_)

  claim identical(open_pieces(knots)[first..last], open_pieces(section))

  path.section_stands_alone(with_pins(knots, false), first, last, with_pins(section, false))
}
