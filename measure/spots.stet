// Finds the spot that's at a distance along a curve.
part of curve

// Returns the point and the direction at this distance. At a corner or a repeat, they're the ones
// with which the curve leaves, and at an open curve's end, the ones with which it arrives. On an
// open curve, a distance beyond an end counts as that end. On a closed one, distances wrap round.
pub fn MeasuredCurve.spot(self, distance: F64) -> Spot fails MeasureProblem {
  claim if not distance.is_finite() {
    fails :not_finite
  } else if @pieces.is_empty() {
    fails :no_knots
  } else {
    succeeds and result.point.is_finite()
  }

  // At a knot's own distance, it's the point from which the curve leaves.
  claim if succeeds {
    every at, piece in @pieces {
      if distance == @distances[at] and not piece.is_dot() { identical(result.point, piece.start) }
    }
  }

  // At an open curve's end or beyond it, it's the point where the curve arrives.
  claim if succeeds and not @is_closed and distance >= @length() {
    every at, piece in @pieces {
      if @distances[at + 1] == @length() and not piece.is_dot() {
        identical(result.point, piece.end)
      }
    }
  }

  if not distance.is_finite() { fail :not_finite }
  if @pieces.is_empty() { fail :no_knots }
  if @length() == 0.0 { return Spot { point: @pieces[0].start, direction: none } }

  place = @locate(@in_range(distance))
  piece = @pieces[place.at]
  Spot { point: point_at(piece, place.t), direction: Motion(piece).direction_at(place.true_t) }
}

// A place on piece `at`, which isn't a repeat's. `t` is `true_t`, or 0 or 1 if that's very near.
type Place { at: Size, t: F64, true_t: F64 }

fn MeasuredCurve.in_range(self, distance: F64) -> F64 {
  claim 0.0 <= result <= @length()

  wraps = @is_closed and not (0.0 <= distance < @length())
  wrapped = if wraps { distance.floor_mod(@length()) } else { distance }
  if wrapped > 0.0 { min(wrapped, @length()) } else { 0.0 }
}

fn MeasuredCurve.locate(self, distance: F64) -> Place {
  require @length() > 0.0, 0.0 <= distance <= @length()

  claim result.at < @pieces.size
  claim @distances[result.at] <= distance and @distances[result.at] < @distances[result.at + 1]
  claim distance < @distances[result.at + 1] or (distance == @length() and result.t == 1.0)
  claim distance <= @distances[result.at + 1]
  claim if distance == @distances[result.at] { result.t == 0.0 }

  if distance == @length() { return @arrival(distance) }

  at = @distances.partition_point(start => start <= distance) - 1
  (behind, ahead) = (distance - @distances[at], @distances[at + 1] - distance)
  if behind == 0.0 { return Place { at, t: 0.0, true_t: 0.0 } }

  true_t = Motion(@pieces[at]).t_at(behind)
  t = if min(behind, ahead) >= @grain(at) { true_t } else if behind <= ahead { 0.0 } else { 1.0 }
  Place { at, t, true_t }
}

// Returns where the curve arrives at the knots that have this distance.
fn MeasuredCurve.arrival(self, distance: F64) -> Place {
  require 0.0 < distance <= @length()

  claim result.at < @pieces.size and @distances[result.at] < distance <= @distances[result.at + 1]
  claim result.t == 1.0

  Place { at: @distances.partition_point(start => start < distance) - 1, t: 1.0, true_t: 1.0 }
}

// A place that's nearer than this to an end of piece `at` is moved to that end, since rounding
// would turn the handles of a shorter sliver. It's well within the accuracy that's promised. It
// can't depend on the curve's length, or an edit after a pin would change it.
fn MeasuredCurve.grain(self, at: Size) -> F64 {
  require at < @pieces.size

  max(1e-10 * @distances[at + 1], resolution(@pieces[at].start, @pieces[at].end) / 3.0)
}
