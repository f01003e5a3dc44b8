// Sets of cells as bitboards with one row in each lane of a vector.
//
// The last row and the last column are never floor, so a step that wraps around ends in a wall.
import masks { Lane16 }
import /src/squares { Squares }

pub const max_rows = 15
pub const max_columns = 31

// A cell's number is 32 times its row, plus its column.
pub type Cell = Int where 0 <= it < 512

// Left, up, right or down.
pub type Way = Int where 0 <= it < 4

const offsets = [511, 480, 1, 32]

pub spec fn step_of(way: Way) -> Int {
  match way {
    0 => -1
    1 => -32
    2 => 1
    else => 32
  }
}

pub inline fn opposite(way: Way) -> Way { (way + 2) % 4 }

pub inline fn ahead(cell: Cell, way: Way) -> Cell { (cell + offsets[way]) & 511 }

pub inline fn behind(cell: Cell, way: Way) -> Cell { ahead(cell, opposite(way)) }

// Unlike a loop, this gives the compiler each way as a constant.
pub inline fn each_way(visit: fn(Way)) {
  visit(0)
  visit(1)
  visit(2)
  visit(3)
}

pub data Grid { rows: [u32; 16] }

// The same set as the plain search would hold it, with a stride of 32. Claims are about that, so
// that the two searches share one definition of a walk.
pub spec fn Grid.squares(self) -> Squares<8> {
  opaque

  claim every cell in 0..512 { result.holds(cell) == @holds(cell) }

  words = [@word(0), @word(1), @word(2), @word(3), @word(4), @word(5), @word(6), @word(7)]
  prove every i in 0..8 { words[i] == @word(i) }
  Squares { words }
}

spec fn Grid.word(self, i: Int) -> u64 {
  require 0 <= i < 8

  joined(@rows[2 * i], @rows[2 * i + 1])
}

spec fn joined(low: u32, high: u32) -> u64 {
  opaque

  claim every k in 0..64 {
    has_bit(result, k) == (has_bit32(low, k) or has_bit32(high, k - 32))
  } by bits

  u64(low) | (u64(high) <<% 32)
}

pub spec fn Grid.holds(self, cell: Int) -> Bool {
  opaque

  claim if result { 0 <= cell < 512 }

  0 <= cell < 512 and has_bit32(@rows[cell / 32], cell % 32)
}

pub spec fn Grid.covers(self, other: Grid) -> Bool {
  every cell in 0..512 {
    if other.holds(cell) { @holds(cell) }
  }
}

// The set keeps out of the last row and the last column, as floor does.
pub spec fn Grid.is_inside(self) -> Bool {
  every cell in 0..512 {
    if @holds(cell) { cell / 32 < 15 and cell % 32 < 31 }
  }
}

inline fn by_row(row: fn(Lane16) -> u32) -> Grid {
  var rows = [u32(0); 16]
  for k in 0..16 { rows[k] = row(k) }
  Grid { rows }
}

pub inline fn Grid.new() -> Grid {
  claim every c in 0..512 { not result.holds(c) }

  Grid { rows: [u32(0); 16] }
}

pub inline fn Grid.only(cell: Cell) -> Grid { Grid.only_if(true, cell) }

pub inline fn Grid.only_if(is_wanted: Bool, cell: Cell) -> Grid {
  claim every c in 0..512 { result.holds(c) == (is_wanted and c == cell) }

  (row, bit) = (u32(cell >> 5), u32(is_wanted) << (cell & 31))
  by_row(k => if u32(k) == row { bit } else { 0 })
}

pub inline fn Grid.has(self, cell: Cell) -> Bool {
  claim result == @holds(cell)

  (@rows[cell >> 5] >> (cell & 31)) & 1 == 1
}

// Returns 1 for each of the cells that's in the set, and 0 for the others.
pub inline fn Grid.has_each(self, cells: [u32; 16]) -> [u32; 16] {
  rows = @rows
  by_row(k => (rows[Int((cells[k] >> 5) & 15)] >> Int(cells[k] & 31)) & 1).rows
}

pub inline fn Grid.add(edit self, cell: Cell) { self = @union(Grid.only(cell)) }

pub inline fn Grid.union(self, other: Grid) -> Grid {
  claim every c in 0..512 { result.holds(c) == (@holds(c) or other.holds(c)) }

  by_row(k => @rows[k] | other.rows[k])
}

pub inline fn Grid.intersection(self, other: Grid) -> Grid {
  claim every c in 0..512 { result.holds(c) == (@holds(c) and other.holds(c)) }

  by_row(k => @rows[k] & other.rows[k])
}

pub inline fn Grid.without(self, other: Grid) -> Grid {
  claim every c in 0..512 { result.holds(c) == (@holds(c) and not other.holds(c)) }

  by_row(k => @rows[k] & ~other.rows[k])
}

inline fn Grid.used_rows(self) -> u16 { masks.bitmask_x16(k => @rows[k] != 0) }

pub inline fn Grid.is_empty(self) -> Bool {
  claim result == every c in 0..512 { not @holds(c) }

  @used_rows() == 0
}

pub inline fn Grid.has_all(self, other: Grid) -> Bool {
  claim result == @covers(other)

  other.without(self).is_empty()
}

pub inline fn Grid.has_any(self, other: Grid) -> Bool { not @intersection(other).is_empty() }

// The set can't be empty.
pub inline fn Grid.lowest(self) -> Cell {
  claim @holds(result) and every c in 0..result { not @holds(c) }

  row = @used_rows().trailing_zeros()
  32 * row + @rows[row].trailing_zeros()
}

// Returns the last cell of the set's unbroken run that begins just ahead of this one.
pub inline fn Grid.end_of_run(self, cell: Cell, way: Way) -> Cell {
  (row, column) = (cell >> 5, cell & 31)
  bit = u32(1) << column
  in_column = u32(masks.bitmask_x16(k => @rows[k] & bit != 0))

  // Working out all four is quicker than guessing which is wanted.
  ends = [
    cell - run_below(@rows[row], column),
    cell - 32 * run_below(in_column, row),
    cell + run_above(@rows[row], column),
    cell + 32 * run_above(in_column, row),
  ]
  ends[way]
}

inline fn run_below(line: u32, at: masks.Lane32) -> Int {
  (~((line <<% (31 - at)) <<% 1)).leading_zeros()
}

inline fn run_above(line: u32, at: masks.Lane32) -> Int { (~((line >> at) >> 1)).trailing_zeros() }

// Moves every cell some steps in one direction.
pub inline fn Grid.shifted(self, way: Way, steps: Int = 1) -> Grid {
  require 1 <= steps <= 16
  claim every c in 0..512 {
    if steps == 1 { result.holds(c) == @is_behind(c, way) }
  }

  match way {
    0 => by_row(k => @rows[k] >> steps)
    1 => by_row(k => @rows[(k + steps) & 15])
    2 => by_row(k => @rows[k] <<% steps)
    else => by_row(k => @rows[(k + 16 - steps) & 15])
  }
}

spec fn Grid.is_behind(self, cell: Int, way: Way) -> Bool {
  match way {
    0 => cell % 32 < 31 and @holds(cell + 1)
    1 => @holds(if cell < 480 { cell + 32 } else { cell - 480 })
    2 => cell % 32 > 0 and @holds(cell - 1)
    else => @holds(if cell >= 32 { cell - 32 } else { cell + 480 })
  }
}

// Spreads each cell in one direction as far as the free cells go. They have to include these.
pub inline fn Grid.slid(self, way: Way, free: Grid) -> Grid {
  // The carry of an addition runs to the right. Other directions double their stride.
  if way == 2 { return @run_right(free) }

  var reached = self, clear = free
  reached.leap(edit clear, way, 1)
  reached.leap(edit clear, way, 2)
  reached.leap(edit clear, way, 4)
  reached.leap(edit clear, way, 8)
  if way == 0 { reached.leap(edit clear, way, 16) }
  reached
}

inline fn Grid.run_right(self, free: Grid) -> Grid {
  claim every c in 0..512 {
    if free.covers(self) {
      result.holds(c) == (@holds(c) or (free.holds(c) and c % 32 > 0 and result.holds(c - 1)))
    }
  }

  prove every row in 0..16 {
    if free.covers(self) { @rows[row] & ~free.rows[row] == 0 }
  }

  by_row(k => fill_runs(@rows[k], free.rows[k]))
}

inline fn fill_runs(seeds: u32, free: u32) -> u32 {
  claim every i in 0..32 {
    if seeds & ~free == 0 {
      has_bit32(result, i)
        == (has_bit32(seeds, i) or (has_bit32(free, i) and has_bit32(result, i - 1)))
    }
  } by bits

  seeds | (free & ~(free +% seeds))
}

// `clear` has the cells that end a free run of this many steps, and is left with those of twice it.
inline fn Grid.leap(edit self, edit clear: Grid, way: Way, steps: Int) {
  self = @union(@shifted(way, steps).intersection(clear))
  clear = clear.intersection(clear.shifted(way, steps))
}

// Returns all the free cells that can be walked to from these, which have to be free themselves.
pub inline fn Grid.flood(self, free: Grid) -> Grid {
  spec is_on_floor = free.is_inside() and free.covers(self)
  claim if is_on_floor { result.squares().is_flood_of(@squares(), free.squares(), 32) }

  var reached = self
  loop {
    invariant if is_on_floor {
      free.covers(reached) and @squares().grows_to(reached.squares(), free.squares(), 32)
    }

    once = reached.spread(free)
    reached = once.spread(free)
    if once.has_all(reached) { return reached }
  }
}

inline fn Grid.spread(self, free: Grid) -> Grid {
  spec is_on_floor = free.is_inside() and free.covers(self)
  claim if is_on_floor {
    free.covers(result) and @squares().grows_to(result.squares(), free.squares(), 32)
  }

  claim every c in 0..512 {
    if is_on_floor and free.holds(c) and @squares().touches(c, 32) { result.holds(c) }
  }

  near = @union(@shifted(0)).union(@shifted(1)).union(@shifted(3)).intersection(free)
  prove every c in 0..512 {
    if is_on_floor {
      near.holds(c)
        == (free.holds(c) and (@holds(c) or @holds(c + 1) or @holds(c - 32) or @holds(c + 32)))
    }
  }

  filled = near.run_right(free)
  prove every area: Squares<8> {
    if is_on_floor and area.covers(@squares()) and area.is_sealed(free.squares(), 32) {
      area.covers(filled.squares())
    }
  } by {
    prove every c in 0..512 {
      if near.holds(c) { area.holds(c) }
    }
  }

  filled
}

// Returns every cell whose loss might split this area in two. Around any other, the neighbors that
// are in the area form one unbroken arc, which is a way around it.
pub inline fn Grid.chokepoints(self) -> Grid {
  claim every c in 0..512 {
    if @is_inside() { result.holds(c) == @squares().is_chokepoint(c, 32) }
  }

  (a, b) = (@arc_starts(0, 1), @arc_starts(1, 2))
  (c, d) = (@arc_starts(2, 3), @arc_starts(3, 0))
  in_both_halves = a.union(b).intersection(c.union(d))
  @intersection(in_both_halves.union(a.intersection(b)).union(c.intersection(d)))
}

// Returns the cells that have a neighbor behind them, which no corner joins to the next neighbor.
inline fn Grid.arc_starts(self, way: Way, next: Way) -> Grid {
  claim every c in 0..512 {
    if @is_inside() and @holds(c) and way % 2 != next % 2 {
      result.holds(c)
        == (@holds(c - step_of(way))
          and not (@holds(c - step_of(next)) and @holds(c - step_of(way) - step_of(next))))
    }
  }

  @shifted(way).without(@shifted(next).intersection(@shifted(way).shifted(next)))
}
