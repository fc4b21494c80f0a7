// The laws that compare two calls. This file has no "pub module" line, so users can't import it.
import ./hobby { Knot, MeasuredCurve, open_curve }
import ./measure/curve
import ./solver/straight

// Two paths agree up to and including a pinned knot. Whatever follows it in each, their pieces up
// to that knot are the same, bit for bit. Its tension and mark count as part of what follows.
pub proof fn later_edits_stop_at_a_pin(knots: [Knot], edited: [Knot], pin: Size) {
  require pin < knots.size, pin < edited.size, knots[pin].join is :pinned(_)
  require identical(knots[..pin], edited[..pin])
  require identical(knots[pin].point, edited[pin].point)
  require identical(knots[pin].join, edited[pin].join)

  claim if open_curve(knots) returns pieces {
    if open_curve(edited) returns redrawn { identical(pieces[..pin], redrawn[..pin]) }
  }

  straight.unmarked_needs_no_pins(knots)
  straight.unmarked_needs_no_pins(edited)
  if pin > 0 {
    straight.section_stands_alone(knots, 0, pin, knots[..pin + 1])
    straight.section_stands_alone(edited, 0, pin, knots[..pin + 1])
  }
}

// The same for edits before a pinned knot, which may have moved it to another position in the list.
pub proof fn earlier_edits_stop_at_a_pin(knots: [Knot], pin: Size, edited: [Knot], moved: Size) {
  require pin < knots.size - 1, moved < edited.size, knots[pin].join is :pinned(_)
  require identical(knots[pin..], edited[moved..])

  claim if open_curve(knots) returns pieces {
    if open_curve(edited) returns redrawn { identical(pieces[pin..], redrawn[moved..]) }
  }

  straight.unmarked_needs_no_pins(knots)
  straight.unmarked_needs_no_pins(edited)
  straight.section_stands_alone(knots, pin, knots.size - 1, knots[pin..])
  straight.section_stands_alone(edited, moved, edited.size - 1, knots[pin..])
}

// Two open curves have the same pieces up to a knot, as they do after an edit that follows a pin.
// Then they have the same distances up to that knot, and the same spots and parts short of it.
pub proof fn later_pieces_change_nothing_earlier(
  drawn: MeasuredCurve,
  edited: MeasuredCurve,
  knot: Size,
  from: F64,
  to: F64,
) {
  require curve.agree_up_to(drawn, edited, knot), from.is_finite(), from <= to

  claim identical(drawn.knot_distances()[..knot + 1], edited.knot_distances()[..knot + 1])
  claim if max(to, 0.0) < drawn.knot_distances()[knot] {
    identical(drawn.spot(to), edited.spot(to))
      and identical(drawn.part(from, to), edited.part(from, to))
  }

  if max(to, 0.0) < drawn.knot_distances()[knot] {
    curve.same_spot(drawn, edited, knot, to)
    curve.same_part(drawn, edited, knot, from, to)
  }
}
