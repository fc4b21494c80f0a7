// Small curves that several tests use.
import hobby { Knot, Piece }

import ./helpers { knots_at, piece_of }

pub fn bent_line() -> List<Piece> {
  hobby.open_curve([Knot(0, 0), Knot(30, 40).corner(), Knot(30, 100)])
}

pub fn arch() -> List<Piece> { hobby.open_curve([Knot(0, 0), Knot(100, 60), Knot(200, 0)]) }

// The five points that the MetaPost manual uses to introduce curves.
pub fn spiral_knots() -> List<Knot> {
  knots_at([(0.0, 0.0), (60.0, 40.0), (40.0, 90.0), (10.0, 70.0), (30.0, 50.0)])
}

pub fn spiral() -> List<Piece> { hobby.open_curve(spiral_knots()) }

// Hobby's handle length for a quarter of the unit circle.
pub const quarter = 4.0 * (F64(2).sqrt() - 1.0) / 3.0

pub fn ring() -> List<Piece> {
  hobby.closed_curve([Knot(100, 0), Knot(0, 100), Knot(-100, 0), Knot(0, -100)])
}

pub fn racetrack() -> List<Piece> {
  hobby.closed_curve([Knot(0, 0).straight(), Knot(100, 0), Knot(100, 60).straight(), Knot(0, 60)])
}

pub fn two_repeats() -> List<Piece> {
  hobby.open_curve([Knot(0, 0), Knot(100, 0), Knot(100, 0), Knot(100, 50), Knot(100, 50)])
}

pub fn doubling_back() -> List<Piece> {
  hobby.open_curve([Knot(0, 0).pinned(-1, 0), Knot(100, 0).pinned(-1, 0)])
}

pub fn teardrop() -> List<Piece> {
  hobby.open_curve([Knot(0, 0).pinned(1, 1), Knot(0, 80), Knot(0, 0).pinned(1, -1)])
}

// It stops at its middle, and turns back along the x axis.
pub fn cusp() -> Piece { piece_of([(0.0, 0.0), (1.0, 1.0), (1.0, 0.0), (0.0, 1.0)]) }
