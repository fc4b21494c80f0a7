import vectors { vec2 }

test "a vector's direction doesn't depend on its size" {
  size = each(1.0, 5e-324, 1e-200, 1e200, 4e307)
  direction = direction_of(vec2(3.0 * size, -4.0 * size))
  expect direction.x.is_near(0.6, 1e-15) and direction.y.is_near(-0.8, 1e-15)
}

test "a vector's length is right at any size" {
  size = each(1.0, 5e-324, 1e-200, 1e200, 3e307)
  expect length_of(vec2(3.0 * size, -4.0 * size)).is_near(5.0 * size, 1e-15 * size)
}

test "a U-turn always goes the same way" (x: i8, y: i8, times: u8) {
  if x == 0 and y == 0 { return }
  out = vec2(F64(x), F64(y))
  back = out * -(F64(times) + 1.0)
  expect angle_between(direction_of(out), direction_of(back)) == pi
}

test "angle_between undoes turned" {
  angle = each(-3.0, -0.5, 0.0, 1.0, 3.0)
  start = direction_of(vec2(2.0, -1.0))
  expect angle_between(start, turned(start, angle)).is_near(angle, 1e-14)
}
