// Solves linear systems in which each unknown is tied only to its two neighbors, in linear time.

part stability

// The equation `previous * x[i - 1] + own * x[i] + next * x[i + 1] = total`.
pub data Row { previous: F64 = 0.0, own: F64 = 1.0, next: F64 = 0.0, total: F64 = 0.0 }

// Solves for one unknown per row. The first row's `previous` and the last row's `next` have no
// effect. Rows aren't swapped, so `own` should outweigh the other two, as it does in Hobby's rows.
pub fn solve(rows: [Row]) -> List<F64> {
  claim result.size == rows.size
  claim if is_stable(rows) {
    every x in result { x.abs() <= 3000.0 }
  }

  claim if is_damped(rows) {
    every x in result { x.abs() <= 1.1 }
  }

  // Going forward, each row is reduced to `x[i] = values[i] - slopes[i] * x[i + 1]`.
  var values = List.filled(rows.size, 0.0), slopes = List.filled(rows.size, 0.0)
  var value = 0.0, slope = 0.0
  for i, row in rows {
    invariant if is_stable(rows) {
      every at in 0..i { is_reduced(rows, at, values[at], slopes[at]) }
    }

    invariant if is_damped(rows) {
      every at in 0..i { keeps_within(values[at], slopes[at], 1.05) }
    }

    proof if is_stable(rows) { reduce(rows, i, value, slope) }
    proof if is_damped(rows) { reduce_damped(row, value, slope) }

    pivot = row.own - row.previous * slope
    value = (row.total - row.previous * value) / pivot
    slope = row.next / pivot
    values[i] = value
    slopes[i] = slope
  }

  for i in reverse 1..rows.size {
    invariant if is_stable(rows) {
      every at, x in values {
        if at < i - 1 {
          is_reduced(rows, at, x, slopes[at])
        } else {
          x.abs() <= if at == 0 { 3000.0 } else { 2000.0 }
        }
      }
    }

    invariant if is_damped(rows) {
      every at, x in values {
        if at < i - 1 { keeps_within(x, slopes[at], 1.05) } else { x.abs() <= 1.1 }
      }
    }

    proof substitute(values[i - 1], slopes[i - 1], values[i])

    values[i - 1] -= slopes[i - 1] * values[i]
  }

  values
}

// Like `solve`, but the unknowns form a ring, in which the first and the last are neighbors.
pub fn solve_ring(rows: [Row]) -> List<F64> {
  require rows.size >= 1

  claim result.size == rows.size
  claim if rows.all(row => row.is_dominant()) {
    every x in result { x.abs() <= 1e6 }
  }

  // Cut open at x[0], the ring is a chain with x[0] at both ends. Each unknown is then `base`, its
  // value if x[0] is 0, plus x[0] times `response`. The first row says what x[0] has to be.
  size = rows.size
  var chain = List.filled_by(size + 1, i => if 0 < i < size { rows[i] } else { Row {} })
  prove if rows.all(row => row.is_dominant()) {
    every row in chain { row.is_dominant() }
  }

  base = solve(chain)
  spec uncut = chain
  for i in 0..=size {
    invariant chain.size == size + 1
    invariant every at, row in chain {
      identical(
        row,
        if at < i {
          Row { ..uncut[at], total: if 0 < at < size { 0.0 } else { 1.0 } }
        } else {
          uncut[at]
        },
      )
    }

    chain[i].total = if 0 < i < size { 0.0 } else { 1.0 }
  }

  prove if rows.all(row => row.is_dominant()) { is_damped(chain) }
  response = solve(chain)

  row = rows[0]
  first = (row.total - row.previous * base[size - 1] - row.next * base[1])
    / (row.own + row.previous * response[size - 1] + row.next * response[1])

  proof if rows.all(other => other.is_dominant()) {
    close_ring(row, (base[size - 1], base[1]), (response[size - 1], response[1]))
  }

  List.filled_by(size, i => base[i] + first * response[i])
}

// `own` outweighs the other two with room to spare, and all four are in the ranges of Hobby's rows.
pub spec fn Row.is_dominant(self) -> Bool {
  0.0 <= @previous <= 1.34
    and 0.0 <= @next <= 1.34
    and 0.3 <= @own <= 3.0
    and @own - @previous - @next >= 0.3
    and @total.abs() <= 30.0
}

pub spec fn Row.is_free_start(self) -> Bool {
  @previous == 0.0 and @own == 1.0 and @next == 1.0 and @total.abs() <= 4.0
}

pub spec fn Row.is_free_end(self) -> Bool {
  @previous == 1.0 and @own == 1.0 and @next == 0.0 and @total == 0.0
}

// Each row is dominant, except at a free end. Two free ends need a dominant row between them.
pub spec fn is_stable(rows: [Row]) -> Bool {
  every at, row in rows {
    row.is_dominant()
      or (at == 0 and row.is_free_start())
      or (0 < at and at == rows.size - 1 and row.is_free_end() and rows[at - 1].is_dominant())
  }
}

// With such rows, no unknown is further from zero than 1, but for rounding.
pub spec fn Row.is_damped(self) -> Bool {
  @is_dominant() and @total.abs() <= @own - @previous - @next
}

pub spec fn is_damped(rows: [Row]) -> Bool {
  every row in rows { row.is_damped() }
}
