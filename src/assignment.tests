import random

type Side = Int where 1 <= it <= 5

// Tries every pairing.
fn cheapest(costs: [u32], rows: [Int], columns: [Int]) -> Int {
  totals = columns.map(
    column => costs[rows[0] + column]
      + cheapest(costs, rows[1..], columns.filter(other => other != column))
  )
  totals.min() else 0
}

test "the total is the least of any pairing, also with a row replaced" (size: Side, seed: u64) {
  var rng = random.new(seed), assignment = Assignment(size)
  costs = List.filled_by(
    (size + 1) * size,
    _ => u32(if rng.chance(0.2) { 1 << 24 } else { rng.below(9) }),
  )
  columns = List.filled_by(size, i => i)
  rows = columns.map(i => i * size)
  spare = size * size
  assignment.add_row(costs, spare)
  assignment.clear()
  for row in rows { assignment.add_row(costs, row) }
  expect assignment.total == cheapest(costs, rows, columns)
  for replaced in rows {
    changed = rows.map(row => if row == replaced { spare } else { row })
    expect assignment.total_if_replaced(costs, replaced, spare) == cheapest(costs, changed, columns)
  }
}

test "a row is fixed and free exactly if it costs nothing, and no other column is as good" (
  size: Side,
  seed: u64,
) {
  var rng = random.new(seed), assignment = Assignment(size)
  costs = List.filled_by(size * size, _ => u32(rng.below(4)))
  columns = List.filled_by(size, i => i)
  rows = columns.map(i => i * size)
  for row in rows { assignment.add_row(costs, row) }
  expect assignment.fixed_free_rows(costs).sorted() == rows.filter(row => {
    best = columns.filter(column => {
      rest = cheapest(costs, rows.filter(r => r != row), columns.filter(c => c != column))
      costs[row + column] + rest == assignment.total
    })

    best is [only] and costs[row + only] == 0
  })
}
