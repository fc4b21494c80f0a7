// Solves linear systems in which each unknown is tied only to its two neighbors, in linear time.

// The equation `previous * x[i - 1] + own * x[i] + next * x[i + 1] = total`.
pub data Row { previous: F64 = 0.0, own: F64 = 1.0, next: F64 = 0.0, total: F64 = 0.0 }

// Solves for one unknown per row. The first row's `previous` and the last row's `next` have no
// effect. Rows aren't swapped, so `own` should outweigh the other two, as it does in Hobby's rows.
pub fn solve(rows: [Row]) -> List<F64> {
  claim result.size == rows.size

  // Going forward, each row is reduced to `x[i] = values[i] - slopes[i] * x[i + 1]`.
  var values = List.filled(rows.size, 0.0), slopes = List.filled(rows.size, 0.0)
  var value = 0.0, slope = 0.0
  for i, row in rows {
    pivot = row.own - row.previous * slope
    value = (row.total - row.previous * value) / pivot
    slope = row.next / pivot
    values[i] = value
    slopes[i] = slope
  }

  for i in reverse 1..rows.size { values[i - 1] -= slopes[i - 1] * values[i] }

  values
}

// Like `solve`, but the unknowns form a ring, in which the first and the last are neighbors.
pub fn solve_ring(rows: [Row]) -> List<F64> {
  require rows.size >= 1

  claim result.size == rows.size

  // Cut open at x[0], the ring is a chain with x[0] at both ends. Each unknown is then `base`, its
  // value if x[0] is 0, plus x[0] times `response`. The first row says what x[0] has to be.
  size = rows.size
  var chain = List.filled_by(size + 1, i => if 0 < i < size { rows[i] } else { Row {} })
  base = solve(chain)
  for i in 0..=size {
    chain[i].total = if 0 < i < size { 0.0 } else { 1.0 }
  }

  response = solve(chain)

  row = rows[0]
  first = (row.total - row.previous * base[size - 1] - row.next * base[1])
    / (row.own + row.previous * response[size - 1] + row.next * response[1])

  List.filled_by(size, i => base[i] + first * response[i])
}
