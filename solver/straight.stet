// Makes the curve flow into each stretch that's marked straight, and out of it, by pinning the
// line's direction at its ends.

part steering

import ../hobby {
  Knot, Piece, are_apart, flows_through, follows_marks, follows_pins, has_clear_handles,
  has_no_stray_kink, is_ordinary, is_repeat, joins_up, knot_at,
}
import ./path { are_alike, breaks_ring, is_boundary, is_break, keeps_to_line }
import ./ring { following, preceding }
import ./rounding { trig_is_accurate }

pub fn open_pieces(knots: [Knot]) -> List<Piece> {
  claim result.size == if knots.size < 2 { knots.size } else { knots.size - 1 }
  claim joins_up(result, knots)
  claim has_no_stray_kink(result, knots) and follows_pins(result, knots)
  claim if knots.all(knot => knot.is_valid()) { follows_marks(result, knots, false) }
  claim if trig_is_accurate() and is_ordinary(knots) { has_clear_handles(result, knots) }

  pinned = with_pins(knots, false)
  pieces = path.open_pieces(pinned)
  prove every at, piece in pieces {
    if knots[at].is_valid() {
      piece.starts_as_marked(knots, at, false) and piece.ends_as_marked(knots, at, false)
    }
  } by {
    if knots.size > 1 { is_drawn_as_marked(piece, knots, pinned, at, false) }
  }

  pieces
}

pub fn closed_pieces(knots: [Knot]) -> List<Piece> {
  claim result.size == knots.size and joins_up(result, knots)
  claim has_no_stray_kink(result, knots) and follows_pins(result, knots)
  claim if knots.size > 0 { flows_through(result[knots.size - 1], knots[0], result[0]) }
  claim follows_marks(result, knots, true)
  claim if trig_is_accurate() and is_ordinary(knots) { has_clear_handles(result, knots) }

  pinned = with_pins(knots, true)
  pieces = path.closed_pieces(pinned)
  prove every at, piece in pieces {
    piece.starts_as_marked(knots, at, true) and piece.ends_as_marked(knots, at, true)
  } by {
    is_drawn_as_marked(piece, knots, pinned, at, true)
  }

  pieces
}

// Returns the knots with those pins. Each marked stretch is then a run by itself.
fn with_pins(knots: [Knot], is_closed: Bool) -> List<Knot> {
  claim result.size == knots.size
  claim every at, knot in result { identical(knot, steered_at(knots, at, is_closed)) }
  claim every at, knot in knots { adds_at_most_a_pin(result[at], knot) }
  claim if is_ordinary(knots) { is_ordinary(result) }

  List.filled_by(knots.size, at => steered_at(knots, at, is_closed))
}

fn steered_at(knots: [Knot], at: Size, is_closed: Bool) -> Knot {
  require at < knots.size

  if not is_closed and (at == 0 or at == knots.size - 1) { return knots[at] }
  steered(knots[preceding(at, knots.size)], knots[at], knots[following(at, knots.size)])
}

fn steered(before: Knot, knot: Knot, after: Knot) -> Knot {
  claim if is_ordinary_step(before, knot) and is_ordinary_step(knot, after) { result.is_ordinary() }

  // A pin is kept, and nothing flows through a corner or a repeat.
  if is_break(before, knot, after) { return knot }

  // Two lines that meet at an angle would make a kink, so the first one steers both.
  if before.is_straight {
    return Knot { ..knot, join: :pinned(knot.point - before.point) }
  }

  if knot.is_straight { Knot { ..knot, join: :pinned(after.point - knot.point) } } else { knot }
}
