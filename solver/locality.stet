// The proof that each side of a pin is drawn from its own knots alone. Nothing here is compiled.
part of path

// Whether a run of an open path starts or ends at this position.
pub spec fn is_boundary(knots: [Knot], at: Int) -> Bool {
  0 <= at < knots.size
    and (at == 0 or at == knots.size - 1 or is_break(knots[at - 1], knots[at], knots[at + 1]))
}

spec fn is_run(knots: [Knot], start: Int, end: Int) -> Bool {
  start < end
    and is_boundary(knots, start)
    and is_boundary(knots, end)
    and every at in start + 1..end { not is_boundary(knots, at) }
}

// Each run that the pieces cover has just the pieces that it would have by itself.
spec fn draws_each_run(pieces: [Piece], knots: [Knot]) -> Bool {
  every end in 0..=pieces.size {
    every start in 0..end {
      if is_run(knots, start, end) {
        identical(pieces[start..end], run_pieces(knots[start..end + 1]))
      }
    }
  }
}

// Returns the start of the run that has stretch `at`.
spec fn run_start(knots: [Knot], at: Int) -> Int {
  require 0 <= at < knots.size

  claim 0 <= result <= at and is_boundary(knots, result)
  claim every other in result + 1..=at { not is_boundary(knots, other) }

  if is_boundary(knots, at) { at } else { run_start(knots, at - 1) }
}

// Returns the end of the run that has stretch `at`.
spec fn run_end(knots: [Knot], at: Int) -> Int {
  require 0 <= at < knots.size - 1
  decreases knots.size - at

  claim at < result < knots.size and is_boundary(knots, result)
  claim every other in at + 1..result { not is_boundary(knots, other) }

  if is_boundary(knots, at + 1) { at + 1 } else { run_end(knots, at + 1) }
}

// Two open paths differ at most in the last knot's tension and mark, which belong to no stretch.
pub spec fn are_alike(a: [Knot], b: [Knot]) -> Bool {
  a.size == b.size and every at, knot in a {
    identical(knot.point, b[at].point)
      and identical(knot.join, b[at].join)
      and (at == a.size - 1
        or (identical(knot.tension, b[at].tension) and knot.is_straight == b[at].is_straight))
  }
}

// Between two pins, or a pin and an end, a path has the pieces that those knots have by themselves.
pub proof fn section_stands_alone(knots: [Knot], first: Size, last: Size, section: [Knot]) {
  require first < last < knots.size, are_alike(section, knots[first..last + 1])
  require first == 0 or knots[first].join is :pinned(_)
  require last == knots.size - 1 or knots[last].join is :pinned(_)

  claim identical(open_pieces(knots)[first..last], open_pieces(section))

  (whole, alone) = (open_pieces(knots), open_pieces(section))
  prove every at in first..last { identical(whole[at], alone[at - first]) } by {
    same_piece(knots, whole, first, last, section, alone, at)
  }
}

proof fn same_piece(
  knots: [Knot],
  whole: [Piece],
  first: Size,
  last: Size,
  section: [Knot],
  alone: [Piece],
  at: Size,
) {
  require knots.size <= 1 << 48
  require first <= at < last, is_boundary(knots, first), is_boundary(knots, last)
  require are_alike(section, knots[first..last + 1])
  require whole.size == knots.size - 1, draws_each_run(whole, knots)
  require alone.size == last - first, draws_each_run(alone, section)

  claim identical(whole[at], alone[at - first])

  // The run that has this piece lies inside the section, and is one of the section's runs too.
  (start, end) = (run_start(knots, at), run_end(knots, at))
  prove is_run(section, start - first, end - first)
  same_run(section[start - first..end - first + 1], knots[start..end + 1])
}

proof fn same_run(a: [Knot], b: [Knot]) {
  require a.size >= 2, are_alike(a, b)
  require every at in 1..a.size - 1 { a[at].join is :smooth }
  require a.size == 2 or every at in 1..a.size { not is_repeat(a[at - 1].point, a[at].point) }

  claim identical(run_pieces(a), run_pieces(b))
}
