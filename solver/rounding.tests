// If `trig_is_accurate` were false, the claims that have it as a condition would say nothing.

type Angle = F64 where it.abs() <= 1e6
type Part = F64 where it.abs() <= 3.0

test "a cosine and a sine make a vector of length 1" (angle: Angle) {
  (x, y) = (angle.cos(), angle.sin())
  expect x.abs() <= 1.001 and y.abs() <= 1.001 and (x * x + y * y - 1.0).abs() <= 1e-14
}

test "atan2 is no more than half a turn" (x: Part, y: Part) { expect y.atan2(x).abs() <= 3.2 }

test "atan2 is a number even at the origin" {
  (x, y) = (each(0.0, -0.0, 5e-324), each(0.0, -0.0, -5e-324))
  expect y.atan2(x).abs() <= 3.2
}
