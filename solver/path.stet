// Turns a path's knots into pieces.
import ../hobby { Knot, Piece }
import ./balance
import ./stretch { Stretch }

pub fn open_pieces(knots: [Knot]) -> List<Piece> {
  if knots.size < 2 { return [] }
  stretches = List.filled_by(knots.size - 1, at => Stretch(knots[at], knots[at + 1]))
  directions = balance.run_directions(stretches)
  List.filled_by(stretches.size, at => stretches[at].piece(directions[at], directions[at + 1]))
}
