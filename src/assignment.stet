// The cheapest way to pair rows with columns, by the Hungarian method's shortest augmenting paths.
//
// The costs are in one long table, and a row is named by the offset of its first cost there. Each
// row and column has a price. No cost is below the sum of its row's and its column's, and a chosen
// pair's cost equals that sum, which is what makes the pairing the cheapest.
import graph { Graph }

const nobody = -1

type Column {
  row: Int = nobody,
  row_price: Int = 0,
  price: Int = 0,

  // These belong to the latest search for a path.
  distance: Int = 0,
  previous: Int = nobody,
  is_settled: Bool = false,
}

pub type Assignment { columns: List<Column>, pub readonly total: Int }

pub fn Assignment.new(size: Size) -> Assignment {
  Assignment { columns: List.filled(size, Column {}), total: 0 }
}

pub fn Assignment.clear(edit self) {
  @columns.fill(Column {})
  @total = 0
}

// Pairs one more row, and moves the others if that's cheaper. A column has to be free.
pub fn Assignment.add_row(edit self, costs: [u32], row: Int) {
  var at = find_path(edit @columns, costs, row, nobody)
  length = @columns[at].distance
  @total += length
  for edit column in @columns {
    if column.is_settled {
      column.price -= length - column.distance
      column.row_price += length - column.distance
    }
  }

  while @columns[at].previous != nobody {
    previous = @columns[at].previous
    @columns[at].row = @columns[previous].row
    @columns[at].row_price = @columns[previous].row_price
    at = previous
  }

  @columns[at].row = row
  @columns[at].row_price = length
}

// Returns what the total would be with one row in place of another, and keeps the pairing as it is.
// Every column has to be taken.
pub fn Assignment.total_if_replaced(edit self, costs: [u32], old_row: Int, new_row: Int) -> Int {
  freed = find_path(edit @columns, costs, new_row, old_row)
  @total - @columns[freed].row_price + @columns[freed].distance
}

// Returns the rows that cost nothing, and have the same column in every cheapest pairing. Every
// column has to be taken.
pub fn Assignment.fixed_free_rows(self, costs: [u32]) -> List<Int> {
  // Another pairing is as cheap only if it passes columns around a cycle, each at the sum of
  // prices.
  trades = Graph.filled_by(@columns.size, (edit edges, from) => {
    (row, row_price) = (@columns[from].row, @columns[from].row_price)
    for to, column in @columns {
      if to != from and costs[row + to] == row_price + column.price { edges.add(to) }
    }
  })

  groups = trades.strongly_connected_components()
  var rows = List<Int>()
  for i, column in @columns {
    if costs[column.row + i] == 0 and not trades.is_on_cycle(groups, i) { rows.push(column.row) }
  }

  rows
}

// Runs Dijkstra's algorithm from a new row to the nearest column that `target` holds, and returns
// it.
fn find_path(edit columns: [Column], costs: [u32], start: Int, target: Int) -> Int {
  for edit column in columns {
    column.distance = Int.max_value()
    column.is_settled = false
  }

  var row = start, via = nobody, base = 0
  loop {
    row_costs = costs[row..row + columns.size]
    var nearest = nobody, least = Int.max_value()
    for i, edit column in columns {
      if column.is_settled { continue }
      distance = base + row_costs[i] - column.price
      if distance < column.distance { (column.distance, column.previous) = (distance, via) }

      // Ties are common, and giving them to the target ends the search sooner.
      rank = 2 * column.distance + Int(column.row != target)
      if rank < least { (nearest, least) = (i, rank) }
    }

    if columns[nearest].row == target { return nearest }
    columns[nearest].is_settled = true
    (row, via) = (columns[nearest].row, nearest)
    base = columns[nearest].distance - columns[nearest].row_price
  }
}
