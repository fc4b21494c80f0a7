// Adds up the pieces' lengths, to give each knot its distance.
part of curve

// Each distance depends only on the pieces before it, so an edit after a pin can't reach it.
fn distances_along(pieces: [Piece]) -> List<F64> fails MeasureProblem {
  claim (succeeds and rises_along(result, pieces)) or fails :too_long
  claim if succeeds { are_tallied(result, pieces) }

  var distances: List<F64> = [0.0], tally = Tally {}
  for at, piece in pieces {
    invariant rises_along(distances, pieces[..at]) and identical(tally.distance, distances[at])
    invariant identical(tally, tally_of(pieces[..at])) and are_tallied(distances, pieces)

    tally = tally.after(piece)
    if not tally.distance.is_finite() { fail :too_long }
    distances.push(tally.distance)
  }

  distances
}

// `carry` is what rounding has left out of the distance. It's added to the next piece, so that it
// can't build up.
type Tally { distance: F64 = 0.0, carry: F64 = 0.0 }

fn Tally.after(self, piece: Piece) -> Tally {
  if is_dot(piece) { return self }
  owed = length_of(piece) + @carry

  // However short the piece is, its two knots get distances of their own.
  distance = max(@distance + owed, @distance.nextafter(F64.infinity()))
  Tally { distance, carry: owed - (distance - @distance) }
}

// A straight piece gets its chord's length, so that a line that's 50 long isn't 49.99999999999999.
fn length_of(piece: Piece) -> F64 {
  length = Motion(piece).length_to(1.0)
  step = trimmed(piece.end - piece.start)
  chord = step.x.hypot(step.y)
  if length <= chord * (1.0 + 1e-14) { chord } else { length }
}
