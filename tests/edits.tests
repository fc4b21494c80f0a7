// On an open path, an edit on one side of a pin changes nothing on the other side.
import hobby { Knot }

import ./support/generated { Nearness, Sketch, SketchedKnot, knots_of, share_of }
import ./support/helpers { measured }

// An edit here replaces a whole side, so it may move, add or remove any number of knots.
test "no edit reaches past a pin" (
  left: Sketch,
  middle: SketchedKnot,
  right: Sketch,
  edited: Sketch,
) {
  (before, after, other) = (knots_of(left), knots_of(right), knots_of(edited))
  pin = middle.pinned() else return
  pieces = hobby.open_curve(before + [pin] + after)
  is_straight = each(false, true)
  for tension in [pin.tension, 0.75, 1e6] {
    redrawn = hobby.open_curve(before + [Knot { ..pin, tension, is_straight }] + other)
    expect redrawn[..before.size] == pieces[..before.size]
  }

  expect hobby.open_curve(other + [pin] + after).last_items(after.size)
    == pieces.last_items(after.size)
}

test "edits after a pin change no distance, spot or part short of it" (
  left: Sketch,
  middle: SketchedKnot,
  tails: (Sketch, Sketch),
  picks: (u8, Nearness),
) {
  before = knots_of(left)
  pin = middle.pinned() else return
  copy_of_pin = Knot { point: pin.point * (1.0 + 1e-14) }
  edit_start = each([copy_of_pin], [Knot(1e15, 0)])
  whole = measured(hobby.open_curve(before + [pin] + knots_of(tails.0)))
  edited = measured(hobby.open_curve(before + [pin] + edit_start + knots_of(tails.1)))
  expect whole.knot_distances()[..=before.size] == edited.knot_distances()[..=before.size]

  at_pin = whole.knot_distances()[before.size]
  (from, to) = (share_of(picks.0) * at_pin, at_pin - at_pin.ldexp(-7 - picks.1))
  if not (from <= to < at_pin) { return }
  expect whole.spot(from) == edited.spot(from) and whole.spot(to) == edited.spot(to)
  expect whole.part(from, to) == edited.part(from, to)
  expect whole.part(to, at_pin) == edited.part(to, at_pin)
}
