// Catches any change in the handles of paths with no straight mark, down to the last bit.
import hobby { Knot }
import random

import ./support/helpers { curve }

// The grid is small, so that repeats, U-turns and points in a row are common.
fn any_knot(edit rng: random.Rng) -> Knot {
  knot = Knot(0.1 * F64(rng.below(5)), 0.1 * F64(rng.below(5))).with_tension(0.75 + rng.float())
  match rng.below(8) {
    0 => knot.corner()
    1 => knot.pinned(rng.float() - 0.5, rng.float() - 0.5)
    else => knot
  }
}

test "two thousand unmarked paths keep their bits" {
  var rng = random.new(1), hash: u64 = 0
  for round in 0..2000 {
    var knots = List<Knot>()
    for _ in 0..rng.below(12) { knots.push(any_knot(edit rng)) }
    for piece in curve(knots, round % 2 == 0) {
      for handle in [piece.start_handle, piece.end_handle] {
        for part in [handle.x, handle.y] {
          hash = (hash ^ (hash >> 32) ^ part.bits()) *% 0x100000001b3
        }
      }
    }
  }

  // This was recorded from the package's own answers.
  expect hash == 18054924430864705572
}
