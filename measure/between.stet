// Finds the part of a curve that's between two nodes.
part of curve

// Returns the part from where the curve first leaves the start's node to where it last enters the
// end's. An end that has no node, or isn't in it, stays as it is. If nothing is left, there are no
// pieces.
pub fn MeasuredCurve.between(self, start: Node? = none, end: Node? = none) -> List<Piece>
    fails MeasureProblem {
  claim if @pieces.is_empty() { fails }
  claim if start is some(node) and not node.is_valid() { fails }
  claim if end is some(node) and not node.is_valid() { fails }
  claim if succeeds { is_chain(result, false) and is_run_of(result, @pieces) }

  if start is some(node) { check_node(node) }
  if end is some(node) { check_node(node) }
  if @pieces.is_empty() { fail :no_knots }

  (from, to) = @range_between(start, end) else return []
  @part(from, to)
}

// Returns the distances at which that part starts and ends, or none if nothing is left.
fn MeasuredCurve.range_between(self, start: Node?, end: Node?) -> (F64, F64)? {
  require not @pieces.is_empty()

  forward = Walk { curve: self, is_backward: false }
  backward = Walk { curve: self, is_backward: true }
  (from, to) = match (forward.starting_in(start), backward.starting_in(end)) {
    // With no cut, even a curve of length 0 is left.
    (none, none) => return (0.0, @length())
    (some(first), none) => ((try forward.first_exit(first)).edge, @length())
    (none, some(last)) => (0.0, (try backward.first_exit(last)).edge)
    (some(first), some(last)) => {
      exit = try forward.first_exit(first)
      entry = try backward.first_exit(last)
      if not @is_clear_between(exit, entry) { return none }
      (exit.edge, entry.edge)
    }
  }

  if from < to { (from, to) } else { none }
}

// Where two nodes touch, rounding may seem to leave a little between them, or at a slant a lot. So
// some of the curve has to be clear of both, by more than the rounding in its distances.
fn MeasuredCurve.is_clear_between(self, exit: Crossing, entry: Crossing) -> Bool {
  require not @pieces.is_empty()

  least_gap = 1e-14 * max(@length(), @pieces[0].start.max_abs_component())
  entry.clear - exit.clear > least_gap
}

// A curve as it's followed from one of its ends. Walking backward, the pieces come last to first
// and each is reversed, so the walk's first exit from a node is the curve's last entry into it.
type Walk { curve: read MeasuredCurve, is_backward: Bool }

// Returns the node if the walk starts in it. Any other node cuts nothing off.
fn Walk.starting_in(self, node: Node?) -> Node? {
  require not @curve.pieces.is_empty()

  if contains(try node, @piece(0).start) { node } else { none }
}

// Returns where a walk that starts in the node first leaves it, if it does.
fn Walk.first_exit(self, node: Node) -> Crossing? {
  for step in 0..@curve.pieces.size {
    (t, clear) = match exit_from(node, @piece(step)) {
      :stays => continue
      :clears(crossing) => (crossing.edge, @distance(step, crossing.clear))
      :lingers(edge) => (edge, @clear_after(node, step))
    }

    return Crossing { edge: @distance(step, t), clear }
  }

  none
}

// Returns the distance at which a later piece gets clear of the node's edge, or else where the walk
// ends.
fn Walk.clear_after(self, node: Node, leaving: Size) -> F64 {
  for step in leaving + 1..@curve.pieces.size {
    if off_edge(node, @piece(step)) is some(t) { return @distance(step, t) }
  }

  if @is_backward { 0.0 } else { @curve.length() }
}

// Returns the piece that the walk meets after it has passed `step` others.
fn Walk.piece(self, step: Size) -> Piece {
  require step < @curve.pieces.size

  if @is_backward {
    reversed(@curve.pieces[@curve.pieces.size - 1 - step])
  } else {
    @curve.pieces[step]
  }
}

// Returns the distance of a `t` on that piece. It counts from the curve's start, in either walk.
fn Walk.distance(self, step: Size, t: F64) -> F64 {
  require step < @curve.pieces.size

  if @is_backward {
    @curve.distance_to(@curve.pieces.size - 1 - step, 1.0 - t)
  } else {
    @curve.distance_to(step, t)
  }
}

fn MeasuredCurve.distance_to(self, at: Size, t: F64) -> F64 {
  require at < @pieces.size

  // A knot's distance is tallied, so it can differ by rounding from the sum below. A cut at the
  // last knot has to be at exactly the curve's length, or a dot would be left after it.
  if t == 1.0 { return @distances[at + 1] }

  // Nor may the sum pass the next knot. In a repeat's piece, which counts as 0, it would.
  min(@distances[at] + Motion(@pieces[at]).length_to(t), @distances[at + 1])
}
