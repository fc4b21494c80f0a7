// Splits a path into runs, and draws each run from its own knots alone. A run goes from one break
// to the next, and a break is a knot where the two sides of the curve aren't balanced together.

part locality

import ../hobby {
  Knot, Piece, flows_through, follows_pins, has_clear_handles, has_no_stray_kink, is_ordinary,
  heading, is_line, is_repeat, joins_up, knot_at,
}
import ./balance
import ./plane { Direction, Point, coincide, direction_of }
import ./ring { following, preceding }
import ./rounding { trig_is_accurate }
import ./stretch { Stretch }

pub fn open_pieces(knots: [Knot]) -> List<Piece> {
  claim result.size == if knots.size < 2 { knots.size } else { knots.size - 1 }
  claim joins_up(result, knots)
  claim has_no_stray_kink(result, knots) and follows_pins(result, knots)
  claim draws_each_run(result, knots)
  claim every at, piece in result {
    if is_boundary(knots, at) and is_boundary(knots, at + 1) and knots.size > 1 {
      keeps_to_line(piece, knots[at], knots[at + 1])
    }
  }

  claim if trig_is_accurate() and is_ordinary(knots) { has_clear_handles(result, knots) }

  if knots is [only] { return run_pieces([only, only]) }

  var pieces = List<Piece>(), start = 0
  for end in 1..knots.size {
    invariant start < end and pieces.size == start
    invariant knots.size == 0 or is_boundary(knots, start)

    // The pieces so far keep the rules that the whole curve has to.
    invariant joins_up(pieces, knots)
    invariant has_no_stray_kink(pieces, knots) and follows_pins(pieces, knots)

    // The run so far has no break, so none of its stretches is a repeat.
    invariant every at in start + 1..end { not is_boundary(knots, at) }

    // A run's pieces are never touched again, which is why an edit can't reach past a pin.
    invariant draws_each_run(pieces, knots)

    if end == knots.size - 1 or is_break(knots[end - 1], knots[end], knots[end + 1]) {
      pieces.extend(run_pieces(knots[start..end + 1]))
      start = end
    }
  }

  pieces
}

pub fn closed_pieces(knots: [Knot]) -> List<Piece> {
  claim result.size == knots.size and joins_up(result, knots)
  claim has_no_stray_kink(result, knots) and follows_pins(result, knots)
  claim if knots.size > 0 { flows_through(result[knots.size - 1], knots[0], result[0]) }
  claim if trig_is_accurate() and is_ordinary(knots) { has_clear_handles(result, knots) }
  claim every at, piece in result {
    next = following(at, knots.size)
    if breaks_ring(knots, at) and breaks_ring(knots, next) {
      keeps_to_line(piece, knots[at], knots[next])
    }
  }

  if knots.is_empty() { return [] }
  cut = first_break(knots) else return ring_pieces(knots)

  // From one of its breaks around to the same one, a loop is just an open path.
  pieces = open_pieces(knots[cut..] + knots[..cut + 1])
  pieces[knots.size - cut..] + pieces[..knots.size - cut]
}

fn first_break(knots: [Knot]) -> Size? {
  claim match result {
    some(at) => at < knots.size
      and is_break(knots[preceding(at, knots.size)], knots[at], knots[following(at, knots.size)])
    none => every at, knot in knots {
      knot.join is :smooth and not is_repeat(knot.point, knots[following(at, knots.size)].point)
    }
  }

  for at, knot in knots {
    if is_break(knots[preceding(at, knots.size)], knot, knots[following(at, knots.size)]) {
      return at
    }
  }

  none
}

// Both knots of a repeat are breaks, so the stretch between them is always a run by itself.
pub fn is_break(before: Knot, knot: Knot, after: Knot) -> Bool {
  knot.join is not :smooth
    or coincide(before.point, knot.point)
    or coincide(knot.point, after.point)
}

fn run_pieces(run: [Knot]) -> List<Piece> {
  require run.size >= 2
  proved require every at in 1..run.size - 1 { run[at].join is :smooth }
  proved require run.size == 2
    or every at in 1..run.size { not is_repeat(run[at - 1].point, run[at].point) }

  claim result.size == run.size - 1 and joins_up(result, run)
  claim has_no_stray_kink(result, run)
  claim every at, piece in result { piece.follows(run[at], run[at + 1]) }
  claim if run.size == 2 { keeps_to_line(result[0], run[0], run[1]) }
  claim if trig_is_accurate() and is_ordinary(run) { has_clear_handles(result, run) }

  if run is [from, to] and coincide(from.point, to.point) { return [dot(from.point, to.point)] }
  if run is [from, to] and from.is_straight { return [line(from, to)] }
  stretches = List.filled_by(run.size - 1, at => Stretch(run[at], run[at + 1]))
  directions = balance.run_directions(stretches, pin_of(run[0]), pin_of(run[run.size - 1]))
  List.filled_by(stretches.size, at => stretches[at].piece(directions[at], directions[at + 1]))
}

// Draws a loop that has no break.
fn ring_pieces(knots: [Knot]) -> List<Piece> {
  require knots.size >= 1
  proved require every knot in knots { knot.join is :smooth }
  proved require every at, knot in knots {
    not is_repeat(knot.point, knots[following(at, knots.size)].point)
  }

  claim result.size == knots.size and joins_up(result, knots)
  claim has_no_stray_kink(result, knots) and follows_pins(result, knots)
  claim if knots.size > 0 { flows_through(result[knots.size - 1], knots[0], result[0]) }
  claim if trig_is_accurate() and is_ordinary(knots) { has_clear_handles(result, knots) }

  size = knots.size
  stretches = List.filled_by(size, at => Stretch(knots[at], knots[following(at, size)]))
  prove if is_ordinary(knots) {
    every stretch in stretches { stretch.is_ordinary() }
  }

  directions = balance.ring_directions(stretches)
  List.filled_by(size, at => stretches[at].piece(directions[at], directions[following(at, size)]))
}

fn pin_of(knot: Knot) -> Direction? {
  claim if knot.is_ordinary() { balance.is_unit_pin(result) }

  if knot.join is :pinned(vector) { direction_of(vector) } else { none }
}

// The piece for a stretch that's marked straight. It bends only if an end is pinned another way.
fn line(from: Knot, to: Knot) -> Piece {
  stretch = Stretch(from, to)
  stretch.piece(pin_of(from) else stretch.chord, pin_of(to) else stretch.chord)
}

// A repeat's piece. Its two ends may differ by rounding, and each is kept as it was given.
fn dot(start: Point, end: Point) -> Piece {
  Piece { start, start_handle: start, end_handle: end, end }
}

// If the stretch is a line, its piece goes along it at each end that isn't pinned.
pub spec fn keeps_to_line(piece: Piece, from: Knot, to: Knot) -> Bool {
  if is_line(from, to) {
    (from.join is :pinned(_) or piece.leaves_along(heading(from, to)))
      and (to.join is :pinned(_) or piece.arrives_along(heading(from, to)))
  }
}

pub spec fn breaks_ring(knots: [Knot], at: Int) -> Bool {
  0 <= at < knots.size and is_break(knot_at(knots, at - 1), knots[at], knot_at(knots, at + 1))
}
