// The proof that the pins at a line's ends steer the curve as its mark says, and that nothing
// reaches past a pin because of them. Nothing here is compiled.
part of straight

spec fn adds_at_most_a_pin(knot: Knot, given: Knot) -> Bool {
  identical(knot, Knot { ..given, join: knot.join })
    and (identical(knot.join, given.join) or (given.join is :smooth and knot.join is :pinned(_)))
}

spec fn is_ordinary_step(from: Knot, to: Knot) -> Bool {
  from.is_ordinary()
    and to.is_ordinary()
    and (is_repeat(from.point, to.point) or are_apart(from.point, to.point))
}

// A piece that keeps path's rules for the pinned knots follows the marks on the given ones.
proof fn is_drawn_as_marked(
  piece: Piece,
  knots: [Knot],
  pinned: [Knot],
  at: Size,
  is_closed: Bool,
) {
  require at < knots.size <= 1 << 48, identical(pinned, with_pins(knots, is_closed))
  require is_closed or at + 1 < knots.size

  spec next = following(at, knots.size)

  require identical(piece.start, pinned[at].point), identical(piece.end, pinned[next].point)
  require piece.follows(pinned[at], pinned[next])
  require if is_closed {
    if breaks_ring(pinned, at) and breaks_ring(pinned, next) {
      keeps_to_line(piece, pinned[at], pinned[next])
    }
  } else {
    if is_boundary(pinned, at) and is_boundary(pinned, at + 1) {
      keeps_to_line(piece, pinned[at], pinned[next])
    }
  }

  claim piece.starts_as_marked(knots, at, is_closed) and piece.ends_as_marked(knots, at, is_closed)

  is_pinned_as_marked(knots, pinned, at, is_closed)
  is_pinned_as_marked(knots, pinned, next, is_closed)
}

proof fn is_pinned_as_marked(knots: [Knot], pinned: [Knot], at: Size, is_closed: Bool) {
  require at < knots.size <= 1 << 48, identical(pinned, with_pins(knots, is_closed))

  spec before = knot_at(knots, at - 1)
  spec knot = knots[at]
  spec after = knot_at(knots, at + 1)
  spec flows = (is_closed or 0 < at < knots.size - 1)
    and knot.join is :smooth
    and not is_repeat(before.point, knot.point)
    and not is_repeat(knot.point, after.point)
  claim pinned.size == knots.size and adds_at_most_a_pin(pinned[at], knot)
  claim if flows and before.is_straight {
    pinned[at].join is :pinned(step) and identical(step, knot.point - before.point)
  } else if flows and knot.is_straight {
    pinned[at].join is :pinned(step) and identical(step, after.point - knot.point)
  } else {
    identical(pinned[at], knot)
  }

  claim if before.is_straight or knot.is_straight {
    if is_closed { breaks_ring(pinned, at) } else { is_boundary(pinned, at) }
  }
}

// With no marks there are no pins to add, so `open_curve` can skip that.
pub proof fn unmarked_needs_no_pins(knots: [Knot]) {
  claim if not knots.any(knot => knot.is_straight) {
    identical(open_pieces(knots), path.open_pieces(knots))
  }

  if not knots.any(knot => knot.is_straight) { prove identical(with_pins(knots, false), knots) }
}

// This is path's lemma of the same name. It still holds, since no mark changes a pinned knot.
pub proof fn section_stands_alone(knots: [Knot], first: Size, last: Size, section: [Knot]) {
  require first < last < knots.size, are_alike(section, knots[first..last + 1])
  require first == 0 or knots[first].join is :pinned(_)
  require last == knots.size - 1 or knots[last].join is :pinned(_)

  claim identical(open_pieces(knots)[first..last], open_pieces(section))

  path.section_stands_alone(with_pins(knots, false), first, last, with_pins(section, false))
}
