// Finds the part of a curve that's between two nodes.
part of curve

// Returns the part from where the curve first leaves the start's node to where it last enters the
// end's. An end that has no node, or isn't in it, stays as it is. If nothing is left, there are no
// pieces.
pub fn MeasuredCurve.between(self, start: Node? = none, end: Node? = none) -> List<Piece>
    fails MeasureProblem {
  claim if @pieces.is_empty() { fails }
  claim if start is some(node) and not node.is_valid() { fails }
  claim if end is some(node) and not node.is_valid() { fails }
  claim if succeeds { is_chain(result, false) and is_run_of(result, @pieces) }

  if start is some(node) { check_node(node) }
  if end is some(node) { check_node(node) }
  if @pieces.is_empty() { fail :no_knots }

  var from = Crossing { edge: 0.0, clear: 0.0 }, cuts = 0
  if start is some(node) and contains(node, @pieces[0].start) {
    from = @first_exit(node) else return []
    cuts += 1
  }

  var to = Crossing { edge: @length(), clear: @length() }
  if end is some(node) and contains(node, @pieces[@pieces.size - 1].end) {
    to = @last_entry(node) else return []
    cuts += 1
  }

  // Where two nodes touch, rounding may seem to leave a little between them, or at a slant a lot.
  // So some of the curve has to be clear of both, by more than the rounding in its distances.
  rounding = 1e-14 * max(@length(), @pieces[0].start.max_abs_component())
  if (cuts > 0 and to.edge <= from.edge) or (cuts == 2 and to.clear - from.clear <= rounding) {
    return []
  }

  @part(from.edge, to.edge)
}

// The distance at which the curve crosses a node's edge, and the nearest one toward the part at
// which it's further from that edge than rounding could account for.
type Crossing { edge: F64, clear: F64 }

fn MeasuredCurve.first_exit(self, node: Node) -> Crossing? {
  for at, piece in @pieces {
    if exit_from(node, piece) is some(exit) {
      clear = if exit.clear < 1.0 { @distance_to(at, exit.clear) } else { @clear_after(node, at) }
      return Crossing { edge: @distance_to(at, exit.start), clear }
    }
  }

  none
}

fn MeasuredCurve.last_entry(self, node: Node) -> Crossing? {
  for at, piece in reverse @pieces {
    if exit_from(node, reversed(piece)) is some(exit) {
      t = 1.0 - exit.clear
      clear = if t > 0.0 { @distance_to(at, t) } else { @clear_before(node, at) }
      return Crossing { edge: @distance_to(at, 1.0 - exit.start), clear }
    }
  }

  none
}

// A curve that leaves at the end of a piece may be on the edge for some pieces more.
fn MeasuredCurve.clear_after(self, node: Node, leaving: Size) -> F64 {
  for at in leaving + 1..@pieces.size {
    if off_edge(node, @pieces[at]) is some(t) { return @distance_to(at, t) }
  }

  @length()
}

fn MeasuredCurve.clear_before(self, node: Node, entering: Size) -> F64 {
  require entering < @pieces.size

  for at in reverse 0..entering {
    if off_edge(node, reversed(@pieces[at])) is some(t) { return @distance_to(at, 1.0 - t) }
  }

  0.0
}

// A repeat's piece counts as 0, even if its ends differ.
fn MeasuredCurve.distance_to(self, at: Size, t: F64) -> F64 {
  require at < @pieces.size

  if t == 1.0 { return @distances[at + 1] }
  min(@distances[at] + Motion(@pieces[at]).length_to(t), @distances[at + 1])
}
