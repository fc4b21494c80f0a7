// The proof that elimination never divides by nearly zero, so that its numbers stay small. Nothing
// here is compiled.
part of tridiagonal

// Rows are reduced to `x[i] = value - slope * x[i + 1]`. If this holds, x[i] is within the bound
// whenever x[i + 1] is.
spec fn keeps_within(value: F64, slope: F64, bound: F64) -> Bool {
  0.0 <= slope <= 0.85 and value.abs() <= 200.0 and value.abs() <= bound * (1.0 - slope)
}

// What's known of row `at` once it's reduced, if the rows are stable.
spec fn is_reduced(rows: [Row], at: Int, value: F64, slope: F64) -> Bool {
  0 <= at < rows.size
    and if rows[at].is_dominant() {
      keeps_within(value, slope, 200.0)
    } else if at == 0 {
      0.0 <= slope <= 1.0 and value.abs() <= 5.0
    } else {
      value.abs() <= 2000.0
    }
}

proof fn reduce(rows: [Row], at: Int, value: F64, slope: F64) {
  require is_stable(rows), 0 <= at < rows.size
  require if at == 0 {
    value == 0.0 and slope == 0.0
  } else {
    is_reduced(rows, at - 1, value, slope)
  }

  spec row = rows[at]
  spec pivot = row.own - row.previous * slope
  claim is_reduced(rows, at, (row.total - row.previous * value) / pivot, row.next / pivot)

  if row.is_dominant() {
    reduce_dominant(row, value, slope)
  } else if at == 0 {
    reduce_first(row, value, slope)
  } else {
    reduce_last(row, value, slope)
  }
}

proof fn reduce_dominant(row: Row, value: F64, slope: F64) {
  require row.is_dominant()
  require keeps_within(value, slope, 200.0) or (0.0 <= slope <= 1.0 and value.abs() <= 5.0)

  spec pivot = row.own - row.previous * slope
  claim keeps_within((row.total - row.previous * value) / pivot, row.next / pivot, 200.0)

  prove value.abs() <= 200.0 and value.abs() <= 200.0 * (1.0 - slope) + 5.1
  prove 0.0 <= row.next / pivot <= 0.85
  prove ((row.total - row.previous * value) / pivot).abs() <= 199.99 * (1.0 - row.next / pivot)
}

proof fn reduce_first(row: Row, value: F64, slope: F64) {
  require row.is_free_start(), value == 0.0, slope == 0.0

  spec pivot = row.own - row.previous * slope
  claim 0.0 <= row.next / pivot <= 1.0 and ((row.total - row.previous * value) / pivot).abs() <= 5.0
}

proof fn reduce_last(row: Row, value: F64, slope: F64) {
  require row.is_free_end(), keeps_within(value, slope, 200.0)

  claim ((row.total - row.previous * value) / (row.own - row.previous * slope)).abs() <= 2000.0
}

proof fn substitute(value: F64, slope: F64, following: F64) {
  claim if keeps_within(value, slope, 200.0) and following.abs() <= 2000.0 {
    (value - slope * following).abs() <= 2000.0
  }

  claim if 0.0 <= slope <= 1.0 and value.abs() <= 5.0 and following.abs() <= 2000.0 {
    (value - slope * following).abs() <= 3000.0
  }
}

proof fn reduce_damped(row: Row, value: F64, slope: F64) {
  require row.is_damped(), keeps_within(value, slope, 1.05)

  spec pivot = row.own - row.previous * slope
  claim keeps_within((row.total - row.previous * value) / pivot, row.next / pivot, 1.05)
}

// Since the response is damped, `own` still outweighs the rest of the divisor.
proof fn close_ring(row: Row, base: (F64, F64), response: (F64, F64)) {
  require row.is_dominant(), base.0.abs() <= 3000.0, base.1.abs() <= 3000.0
  require response.0.abs() <= 1.1, response.1.abs() <= 1.1

  spec divisor = row.own + row.previous * response.0 + row.next * response.1
  claim ((row.total - row.previous * base.0 - row.next * base.1) / divisor).abs() <= 5e5
}
