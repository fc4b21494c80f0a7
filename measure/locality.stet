// The proof that what's short of a knot depends only on the pieces before it. Nothing here is
// compiled.
part of curve

spec fn tally_of(pieces: [Piece]) -> Tally {
  last = pieces.last() else return Tally {}
  tally_of(pieces[..pieces.size - 1]).after(last)
}

spec fn are_tallied(distances: [F64], pieces: [Piece]) -> Bool {
  distances.size <= pieces.size + 1
    and every at, distance in distances { identical(distance, tally_of(pieces[..at]).distance) }
}

// Two open curves have the same pieces up to this knot.
pub spec fn agree_up_to(a: MeasuredCurve, b: MeasuredCurve, knot: Int) -> Bool {
  not a.is_closed
    and not b.is_closed
    and 0 < knot <= min(a.pieces.size, b.pieces.size)
    and identical(a.pieces[..knot], b.pieces[..knot])
}

pub proof fn same_distances(a: MeasuredCurve, b: MeasuredCurve, knot: Size) {
  require agree_up_to(a, b, knot)

  claim identical(a.distances[..knot + 1], b.distances[..knot + 1])
}

proof fn same_place(a: MeasuredCurve, b: MeasuredCurve, knot: Size, distance: F64) {
  require agree_up_to(a, b, knot), 0.0 <= distance < a.distances[knot]
  require identical(a.distances[..knot + 1], b.distances[..knot + 1])

  claim a.locate(distance).at < knot and identical(a.locate(distance), b.locate(distance))

  prove a.locate(distance).at == b.locate(distance).at
}

pub proof fn same_spot(a: MeasuredCurve, b: MeasuredCurve, knot: Size, distance: F64) {
  require agree_up_to(a, b, knot), distance.is_finite(), max(distance, 0.0) < a.distances[knot]

  claim identical(a.spot(distance), b.spot(distance))

  same_distances(a, b, knot)
  prove identical(a.in_range(distance), b.in_range(distance))
  same_place(a, b, knot, a.in_range(distance))
}

pub proof fn same_part(a: MeasuredCurve, b: MeasuredCurve, knot: Size, from: F64, to: F64) {
  require agree_up_to(a, b, knot), from.is_finite(), from <= to, max(to, 0.0) < a.distances[knot]

  claim identical(a.part(from, to), b.part(from, to))

  same_distances(a, b, knot)
  (first, last) = (a.in_range(from), a.in_range(to))
  prove identical(first, b.in_range(from)) and identical(last, b.in_range(to))
  same_place(a, b, knot, first)
  same_place(a, b, knot, last)
  prove identical(a.end_of_part(last, false), b.end_of_part(last, false))
  start = a.locate(first)
  if a.end_of_part(last, false) is some(end) and start.is_before(end) {
    prove end.at < knot
    prove identical(a.start_of_part(start, end), b.start_of_part(start, end))
    cut = a.start_of_part(start, end)
    prove identical(a.pieces_between(cut, end), b.pieces_between(cut, end))
  }
}
