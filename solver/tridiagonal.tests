expect solve([]).is_empty()
expect solve([Row { own: 2.0, total: 6.0 }]) == [3.0]

// An unknown's true value, and how strongly its row ties it to each neighbor.
type Unknown { value: i8, previous: u8, next: u8 }

fn Unknown.row(self, before: i8, after: i8) -> Row {
  (previous, next) = (F64(@previous), F64(@next))
  own = 1.25 * (previous + next) + 1.0
  Row { previous, own, next, total: previous * F64(before) + own * F64(@value) + next * F64(after) }
}

test "solve finds the values that the rows were made from" (unknowns: List<Unknown>) {
  rows = List.filled_by(unknowns.size, i => {
    unknowns[i].row(unknowns.get(i - 1)?.value else 0, unknowns.get(i + 1)?.value else 0)
  })

  values = solve(rows)
  for i, unknown in unknowns { expect values[i].is_near(F64(unknown.value), 1e-11) }
}

test "solve_ring finds the values that the rows were made from" (unknowns: List<Unknown>) {
  size = unknowns.size
  if size == 0 { return }
  rows = List.filled_by(size, i => {
    unknowns[i].row(unknowns[(i + size - 1) % size].value, unknowns[(i + 1) % size].value)
  })

  values = solve_ring(rows)
  for i, unknown in unknowns { expect values[i].is_near(F64(unknown.value), 1e-11) }
}
