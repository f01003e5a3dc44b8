// Sets of cells as bitboards with one row in each lane of a vector.
//
// The last row and the last column are never floor, so a step that wraps around ends in a wall.
import masks { Lane16 }

pub const max_rows = 15
pub const max_columns = 31

// A cell's number is 32 times its row, plus its column.
pub type Cell = Int where 0 <= it < 512

// Left, up, right or down.
pub type Way = Int where 0 <= it < 4

const offsets = [511, 480, 1, 32]

pub inline fn opposite(way: Way) -> Way { (way + 2) % 4 }

pub inline fn ahead(cell: Cell, way: Way) -> Cell { (cell + offsets[way]) & 511 }

pub inline fn behind(cell: Cell, way: Way) -> Cell { ahead(cell, opposite(way)) }

// Unlike a loop, this gives the compiler each way as a constant.
pub inline fn each_way(visit: fn(Way)) {
  visit(0)
  visit(1)
  visit(2)
  visit(3)
}

pub data Grid { rows: [u32; 16] }

inline fn by_row(row: fn(Lane16) -> u32) -> Grid {
  var rows = [u32(0); 16]
  for k in 0..16 { rows[k] = row(k) }
  Grid { rows }
}

pub inline fn Grid.new() -> Grid { Grid { rows: [u32(0); 16] } }

pub inline fn Grid.only(cell: Cell) -> Grid { Grid.only_if(true, cell) }

pub inline fn Grid.only_if(is_wanted: Bool, cell: Cell) -> Grid {
  (row, bit) = (u32(cell >> 5), u32(is_wanted) << (cell & 31))
  by_row(k => if u32(k) == row { bit } else { 0 })
}

pub inline fn Grid.has(self, cell: Cell) -> Bool { (@rows[cell >> 5] >> (cell & 31)) & 1 == 1 }

// Returns 1 for each of the cells that's in the set, and 0 for the others.
pub inline fn Grid.has_each(self, cells: [u32; 16]) -> [u32; 16] {
  rows = @rows
  by_row(k => (rows[Int((cells[k] >> 5) & 15)] >> Int(cells[k] & 31)) & 1).rows
}

pub inline fn Grid.add(edit self, cell: Cell) { self = @union(Grid.only(cell)) }

pub inline fn Grid.union(self, other: Grid) -> Grid { by_row(k => @rows[k] | other.rows[k]) }

pub inline fn Grid.intersection(self, other: Grid) -> Grid { by_row(k => @rows[k] & other.rows[k]) }

pub inline fn Grid.without(self, other: Grid) -> Grid { by_row(k => @rows[k] & ~other.rows[k]) }

inline fn Grid.used_rows(self) -> u16 { masks.bitmask_x16(k => @rows[k] != 0) }

pub inline fn Grid.is_empty(self) -> Bool { @used_rows() == 0 }

pub inline fn Grid.has_all(self, other: Grid) -> Bool { other.without(self).is_empty() }

pub inline fn Grid.has_any(self, other: Grid) -> Bool { not @intersection(other).is_empty() }

// The set can't be empty.
pub inline fn Grid.lowest(self) -> Cell {
  row = @used_rows().trailing_zeros()
  32 * row + @rows[row].trailing_zeros()
}

// Returns the last cell of the set's unbroken run that begins just ahead of this one.
pub inline fn Grid.end_of_run(self, cell: Cell, way: Way) -> Cell {
  (row, column) = (cell >> 5, cell & 31)
  bit = u32(1) << column
  in_column = u32(masks.bitmask_x16(k => @rows[k] & bit != 0))

  // Working out all four is quicker than guessing which is wanted.
  ends = [
    cell - run_below(@rows[row], column),
    cell - 32 * run_below(in_column, row),
    cell + run_above(@rows[row], column),
    cell + 32 * run_above(in_column, row),
  ]
  ends[way]
}

inline fn run_below(line: u32, at: masks.Lane32) -> Int {
  (~((line <<% (31 - at)) <<% 1)).leading_zeros()
}

inline fn run_above(line: u32, at: masks.Lane32) -> Int { (~((line >> at) >> 1)).trailing_zeros() }

// Moves every cell some steps in one direction.
pub inline fn Grid.shifted(self, way: Way, steps: Int = 1) -> Grid {
  require 1 <= steps <= 16

  match way {
    0 => by_row(k => @rows[k] >> steps)
    1 => by_row(k => @rows[(k + steps) & 15])
    2 => by_row(k => @rows[k] <<% steps)
    else => by_row(k => @rows[(k + 16 - steps) & 15])
  }
}

// Spreads each cell in one direction as far as the free cells go. They have to include these.
pub inline fn Grid.slid(self, way: Way, free: Grid) -> Grid {
  // The carry of an addition runs to the right. Other directions double their stride.
  if way == 2 {
    return by_row(k => @rows[k] | (free.rows[k] & ~(free.rows[k] +% @rows[k])))
  }

  var reached = self, clear = free
  reached.leap(edit clear, way, 1)
  reached.leap(edit clear, way, 2)
  reached.leap(edit clear, way, 4)
  reached.leap(edit clear, way, 8)
  if way == 0 { reached.leap(edit clear, way, 16) }
  reached
}

// `clear` has the cells that end a free run of this many steps, and is left with those of twice it.
inline fn Grid.leap(edit self, edit clear: Grid, way: Way, steps: Int) {
  self = @union(@shifted(way, steps).intersection(clear))
  clear = clear.intersection(clear.shifted(way, steps))
}

// Returns all the free cells that can be walked to from these, which have to be free themselves.
pub inline fn Grid.flood(self, free: Grid) -> Grid {
  var reached = self
  loop {
    once = reached.spread(free)
    reached = once.spread(free)
    if once.has_all(reached) { return reached }
  }
}

inline fn Grid.spread(self, free: Grid) -> Grid {
  @union(@shifted(0)).union(@shifted(1)).union(@shifted(3)).intersection(free).slid(2, free)
}

// Returns every cell whose loss might split this area in two. Around any other, the neighbors that
// are in the area form one unbroken arc, which is a way around it.
pub inline fn Grid.chokepoints(self) -> Grid {
  (a, b) = (@arc_starts(0, 1), @arc_starts(1, 2))
  (c, d) = (@arc_starts(2, 3), @arc_starts(3, 0))
  in_both_halves = a.union(b).intersection(c.union(d))
  @intersection(in_both_halves.union(a.intersection(b)).union(c.intersection(d)))
}

// Returns the cells that have a neighbor behind them, which no corner joins to the next neighbor.
inline fn Grid.arc_starts(self, way: Way, next: Way) -> Grid {
  @shifted(way).without(@shifted(next).intersection(@shifted(way).shifted(next)))
}
