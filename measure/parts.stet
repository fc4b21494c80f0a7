// Cuts out the part of a curve that's between two distances.
part of curve

// Returns the pieces from one distance to another, which start and end on the spots there. Only the
// first and last may be cut, and repeats' pieces at the very ends are left out. On a closed curve,
// the part may run through the first knot, and stops after one lap. A part of no length is one
// piece that stays at the spot.
pub fn MeasuredCurve.part(self, from: F64, to: F64) -> List<Piece> fails MeasureProblem {
  claim if not (from.is_finite() and to.is_finite()) {
    fails :not_finite
  } else if to < from {
    fails :backward
  } else if @pieces.is_empty() {
    fails :no_knots
  } else {
    succeeds and 1 <= result.size <= @pieces.size + 1
  }

  claim if succeeds { is_chain(result, false) and is_run_of(result, @pieces) }
  claim if succeeds { result[0].start == @spot(from).point }
  claim if succeeds and from == to { result is [only] and only.stays_at(@spot(from).point) }

  if not (from.is_finite() and to.is_finite()) { fail :not_finite }
  if to < from { fail :backward }
  if @pieces.is_empty() { fail :no_knots }
  if @length() == 0.0 { return [dot_at(@pieces[0].start)] }

  first = @in_range(from)
  last = if @is_closed and to - from >= @length() { first } else { @in_range(to) }

  // Rounding can bring the two together, both when they're very close and when they're a lap apart.
  wraps = @is_closed and (last < first or (last == first and to - from > @length() / 2.0))
  start = @locate(first)
  if from < to and @end_of_part(last, wraps) is some(end) and start.is_before(end) {
    @pieces_between(@start_of_part(start, end), end)
  } else {
    [dot_at(point_at(@pieces[start.at], start.t))]
  }
}

// An end of a part. Past a closed curve's first knot, `at` keeps counting into a second lap.
type Cut { at: Size, t: F64 }

// Between two very close distances, rounding may put the `t`s out of order, and that's still a cut.
fn Place.is_before(self, end: Cut) -> Bool {
  @at < end.at or (@at == end.at and @t != end.t and @t != 1.0)
}

// At a knot, a part ends on the piece that arrives there. Returns none if no piece does.
fn MeasuredCurve.end_of_part(self, distance: F64, wraps: Bool) -> Cut? {
  require @length() > 0.0, 0.0 <= distance <= @length()

  claim if result is some(end) {
    end.at <= (if wraps { @pieces.size } else { 0 }) + @locate(distance).at
  }

  place = @locate(distance)
  lap = if wraps { @pieces.size } else { 0 }
  if place.t != 0.0 { return Cut { at: lap + place.at, t: place.t } }

  knot = @distances[place.at]
  if knot > 0.0 { return Cut { at: lap + @arrival(knot).at, t: 1.0 } }
  if wraps { Cut { at: @arrival(@length()).at, t: 1.0 } } else { none }
}

// From the very end of a piece, a part starts with the next piece that leaves that point.
fn MeasuredCurve.start_of_part(self, place: Place, end: Cut) -> Cut {
  require place.at < @pieces.size, place.is_before(end)
  require @is_closed or end.at < @pieces.size

  claim place.at <= result.at <= end.at
  claim point_at(@pieces[result.at % @pieces.size], result.t)
    == point_at(@pieces[place.at], place.t)

  if place.t != 1.0 { return Cut { at: place.at, t: place.t } }

  for at in place.at + 1..end.at {
    piece = @pieces[at % @pieces.size]
    if not (is_dot(piece) and piece.start == piece.end) { return Cut { at, t: 0.0 } }
  }

  Cut { at: end.at, t: 0.0 }
}

fn MeasuredCurve.pieces_between(self, start: Cut, end: Cut) -> List<Piece> {
  require not @pieces.is_empty(), start.at <= end.at
  require @is_closed or end.at < @pieces.size

  claim result.size == end.at - start.at + 1
  claim is_chain(result, false) and is_run_of(result, @pieces)
  claim result[0].start == point_at(@pieces[start.at % @pieces.size], start.t)

  List.filled_by(end.at - start.at + 1, offset => {
    at = (start.at + offset) % @pieces.size
    from = if offset == 0 { start.t } else { 0.0 }
    to = if start.at + offset == end.at { end.t } else { 1.0 }
    cut(@pieces[at], from, to, @grain(at) / 3.0)
  })
}
