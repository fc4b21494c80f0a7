// Chooses the curve's direction at each knot, so that it bends as much just before the knot as just
// after. The method is from John Hobby's "Smooth, Easy to Compute Interpolating Splines" (1986).
//
// The unknown at a knot is the angle from the chord that leaves it to the curve, which Hobby calls
// theta. At the last knot of a run no chord leaves, so it's measured from the one that arrives.
import ./plane { Direction, angle_between, turned }
import ./ring { following, preceding }
import ./rounding { is_unit, trig_is_accurate }
import ./stretch { Stretch }
import ./tridiagonal { Row }

// Returns a direction for the start of each stretch, and one for the end of the last. Either end of
// the run may be pinned.
pub fn run_directions(
  stretches: [Stretch],
  start_pin: Direction?,
  end_pin: Direction?,
) -> List<Direction> {
  require stretches.size >= 1

  claim result.size == stretches.size + 1
  claim if start_pin is some(pin) { identical(result[0], pin) }
  claim if end_pin is some(pin) { identical(result[stretches.size], pin) }

  spec is_sound = can_balance(stretches) and is_unit_pin(start_pin) and is_unit_pin(end_pin)
  claim if is_sound {
    every direction in result { is_unit(direction, 1e-12) }
  }

  last = stretches.size - 1

  // Any arc would balance here, so the system has no single answer. The plainest is a line.
  if last == 0 and start_pin is none and end_pin is none {
    return [stretches[0].chord, stretches[0].chord]
  }

  // These are the angles between the chords at each knot. Nothing turns at either end.
  turns = List.filled_by(stretches.size + 1, at => {
    if 0 < at <= last { angle_between(stretches[at - 1].chord, stretches[at].chord) } else { 0.0 }
  })

  // A free end bends as much as the knot next to it, so the piece between them is nearly a circular
  // arc. METAFONT calls that a curl of 1.
  rows = List.filled_by(stretches.size + 1, at => {
    if at == 0 {
      pinned_row(stretches[0], start_pin) else Row { next: 1.0, total: -turns[1] }
    } else if at <= last {
      balanced_row(stretches[at - 1], stretches[at], turns[at], turns[at + 1])
    } else {
      pinned_row(stretches[last], end_pin) else Row { previous: 1.0 }
    }
  })

  prove if is_sound { tridiagonal.is_stable(rows) }
  angles = tridiagonal.solve(rows)
  var directions =
    List.filled_by(angles.size, at => { turned(stretches[min(at, last)].chord, angles[at]) })

  // Going to an angle and back has rounded the pins, and the next run would round them another way.
  if start_pin is some(pin) { directions[0] = pin }
  if end_pin is some(pin) { directions[last + 1] = pin }
  directions
}

// Returns a direction for the start of each stretch, in a loop that has no break.
pub fn ring_directions(stretches: [Stretch]) -> List<Direction> {
  require stretches.size >= 1

  claim result.size == stretches.size
  claim if can_balance(stretches) {
    every direction in result { is_unit(direction, 1e-12) }
  }

  size = stretches.size
  turns = List.filled_by(size, at => {
    angle_between(stretches[preceding(at, size)].chord, stretches[at].chord)
  })

  prove if can_balance(stretches) {
    every turn in turns { turn.abs() <= 3.2 }
  }

  rows = List.filled_by(size, at => {
    before = stretches[preceding(at, size)]
    balanced_row(before, stretches[at], turns[at], turns[following(at, size)])
  })

  angles = tridiagonal.solve_ring(rows)
  List.filled_by(size, at => turned(stretches[at].chord, angles[at]))
}

fn pinned_row(stretch: Stretch, pin: Direction?) -> Row? {
  claim (result is none) == (pin is none)
  claim if trig_is_accurate() and stretch.is_ordinary() and is_unit_pin(pin) {
    if result is some(row) { row.is_dominant() }
  }

  Row { total: angle_between(stretch.chord, try pin) }
}

// The equation that gives two stretches the same "mock curvature" where they meet. That's Hobby's
// linear estimate of the true curvature. `next_turn` is the turn at the far end of `after`.
fn balanced_row(before: Stretch, after: Stretch, turn: F64, next_turn: F64) -> Row {
  claim if before.is_ordinary()
      and after.is_ordinary()
      and turn.abs() <= 3.2
      and next_turn.abs() <= 3.2 {
    result.is_dominant()
  }

  // A stretch's stiffness is its tension squared, over its length. The row is scaled so that the
  // two weights add up to 1, which keeps it in range however unlike the stretches are. In this
  // order, and with the halves, a step leaves the range of floats only if a weight is as good as 0.
  ratio = 0.5 * after.tension / before.tension * before.length.sqrt() / (0.5 * after.length.sqrt())
  before_weight = 1.0 / (1.0 + ratio * ratio)
  after_weight = 1.0 - before_weight
  prove if before.is_ordinary() and after.is_ordinary() { not ratio.is_nan() }
  prove if not ratio.is_nan() { 0.0 <= before_weight <= 1.0 and 0.0 <= after_weight <= 1.0 }

  previous = before_weight / before.tension
  next = after_weight / after.tension
  Row {
    previous,
    own: 3.0 - previous - next,
    next,
    total: -((3.0 * before_weight - previous) * turn + next * next_turn),
  }
}

pub spec fn can_balance(stretches: [Stretch]) -> Bool {
  trig_is_accurate() and every stretch in stretches { stretch.is_ordinary() }
}

pub spec fn is_unit_pin(pin: Direction?) -> Bool {
  if pin is some(direction) { is_unit(direction, 1e-14) }
}
