// The proof that a handle keeps clear of its endpoint. Nothing here is compiled.
part of stretch

spec fn Angle.is_unit(self) -> Bool { is_unit(Point { x: @cos, y: @sin }, 1e-10) }

// This is the product in Hobby's velocity function. Its factors can't all be large at once.
proof fn skew_is_small(near: Angle, far: Angle) {
  require near.is_unit(), far.is_unit()

  spec sines = (near.sin - far.sin / 16.0) * (far.sin - near.sin / 16.0)
  claim (sines * (near.cos - far.cos)).abs() <= 0.95

  gap = near.cos - far.cos
  squares = near.sin * near.sin + far.sin * far.sin
  under_tangent(sines.abs(), squares, gap.abs())
}

// The line touches the parabola where the product of `sines` and `gap` is largest.
proof fn under_tangent(sines: F64, squares: F64, gap: F64) {
  require 0.0 <= sines <= 2.0, 0.0 <= squares <= 2.1, 0.0 <= gap <= 2.1
  require sines <= 0.57 * squares + 0.001, gap * gap + 2.0 * squares <= 4.001

  claim sines <= 1.54 - 0.66 * gap

  prove (gap - 1.16) * (gap - 1.16) >= 0.0
}

// The denominator may be zero, and then the quotient is infinite.
proof fn reach_is_bounded(numerator: F64, denominator: F64, tension: F64, length: F64) {
  require 0.75 <= tension <= 1e20, 1e-21 <= length <= 1e21
  require 1e-21 <= numerator <= 10.0, numerator >= 0.65 / tension, denominator <= 6.01
  require denominator > 0.0 or identical(denominator, 0.0)

  spec reach = min(numerator / denominator, 4.0)
  claim 0.1 * length / tension <= reach * length <= 4.0 * length

  prove 0.105 / tension <= reach <= 4.0
}

spec fn Stretch.is_clear_length(self, distance: F64) -> Bool {
  1e-43 <= distance <= 4.0 * @length and distance >= 0.095 * @span()
}

proof fn chord_has_room(stretch: Stretch) {
  require stretch.is_ordinary()

  claim resolution(stretch.start, stretch.end) <= (stretch.end - stretch.start).max_abs_component()
}

// Hobby's length keeps up with a span that the tension sets, and the shortest length with any
// other.
proof fn covers_span(velocity: F64, length: F64, tension: F64, distance: F64, limit: F64) {
  require 0.75 <= tension <= 1e20, 1e-21 <= length <= 1e21
  require 0.0 <= limit <= distance <= 3e20, length >= 0.99 * distance
  require 0.1 * length / tension <= velocity <= 4.0 * length

  spec chosen = max(velocity, 0.1 * limit)
  claim 1e-43 <= chosen <= 4.0 * length
  claim chosen >= 0.095 * max(distance / tension, limit)
}

proof fn moves_off(stretch: Stretch, direction: Direction, distance: F64) {
  require stretch.is_ordinary(), is_unit(direction, 1e-12)
  require stretch.is_clear_length(distance)

  spec start_handle = stretch.start + direction * distance
  spec end_handle = stretch.end - direction * distance
  claim start_handle.is_finite() and end_handle.is_finite()
  claim stands_off(stretch.start, start_handle, stretch.span())
  claim stands_off(stretch.end, end_handle, stretch.span())

  prove 1e-43 <= distance <= 5e21
  span_is_bounded(stretch.start, stretch.end, stretch.tension)
  moves_from(stretch.start, direction, distance, stretch.span())
  moves_from(stretch.end, direction, distance, stretch.span())
}

spec fn outweighs_rounding(span: F64, point: Point) -> Bool {
  span + 1e-50 >= 1e-13 * point.x.abs() and span + 1e-50 >= 1e-13 * point.y.abs()
}

proof fn span_is_bounded(start: Point, end: Point, tension: F64) {
  require start.x.abs() <= 1e20, start.y.abs() <= 1e20, end.x.abs() <= 1e20, end.y.abs() <= 1e20
  require 0.75 <= tension <= 1e20

  spec span = span_of(start, end, tension)
  claim 0.0 <= span <= 1e21 and outweighs_rounding(span, start) and outweighs_rounding(span, end)

  largest = max(start.max_abs_component(), end.max_abs_component())
  prove 0.0 <= largest <= 1e20
  prove 0.0 <= span <= 1e21
  outweighs_less(span, largest, start)
  outweighs_less(span, largest, end)
}

proof fn outweighs_less(span: F64, largest: F64, point: Point) {
  require 0.0 <= largest <= 1e20, 0.0 <= span <= 1e21, span >= 1e-12 * largest
  require point.x.abs() <= largest, point.y.abs() <= largest

  claim outweighs_rounding(span, point)
}

proof fn moves_from(point: Point, direction: Direction, distance: F64, span: F64) {
  require point.x.abs() <= 1e20, point.y.abs() <= 1e20, is_unit(direction, 1e-12)
  require 1e-43 <= distance <= 5e21, 0.0 <= span <= 1e21, distance >= 0.095 * span
  require outweighs_rounding(span, point)

  claim stands_off(point, point + direction * distance, span)
  claim stands_off(point, point - direction * distance, span)

  prove (point + direction * distance - point).is_finite()
  prove (point - direction * distance - point).is_finite()

  if direction.x.abs() >= 0.7 {
    moves_along_axis(point.x, direction.x, distance, span)
  } else {
    moves_along_axis(point.y, direction.y, distance, span)
  }
}

spec fn Stretch.span(self) -> F64 { span_of(@start, @end, @tension) }

proof fn moves_along_axis(from: F64, part: F64, distance: F64, span: F64) {
  require from.abs() <= 1e20, 0.7 <= part.abs() <= 1.001
  require 1e-43 <= distance <= 5e21, 0.0 <= span <= 1e21, distance >= 0.095 * span

  claim if span + 1e-50 >= 1e-13 * from.abs() {
    (from + part * distance - from).abs() >= span / 16.0
      and (from - part * distance - from).abs() >= span / 16.0
  }
}
