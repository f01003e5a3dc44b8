// A floor plan that's small enough for vectors: it fits a Grid, a byte can name each square of its
// floor, and each mark has a lane.
import masks { Lane16 }
import /src/rules { Cellar, Point }
import ./grid { Cell, Grid }

pub const max_barrels = 16
pub const max_spots = 256

// The squares of floor are numbered from 0, in the order of their cells.
pub type Spot = u8

pub type BarrelCount = Int where 2 <= it <= max_barrels

pub type Plan {
  pub readonly floor: Grid,
  pub readonly barrel_count: BarrelCount,

  // The marks' cells. Lanes past the last mark are unused.
  pub readonly marks: [u32; 16],

  // Each spot's place in the level's drawing.
  pub readonly points: List<Point>,
  cells: [u16; 256],
  spots: [Spot; 512],
}
  // No step from the floor wraps around the Grid.
  claim @floor.is_inside()

// Returns none if the level is too large, or has too few barrels to need this.
pub fn Plan.of(cellar: Cellar) -> Plan? {
  barrel_count = try BarrelCount.of(cellar.marks.size)
  if cellar.floor.size > max_spots { return none }

  points = cellar.floor.keys()
  (rows, columns) = (points.map(point => point.row), points.map(point => point.column))
  cells = try (cells_at(rows, columns) else cells_at(columns, rows))
  var plan = Plan {
    floor: Grid(),
    barrel_count,
    marks: [0; 16],
    points: [],
    cells: [0; 256],
    spots: [0; 512],
  }

  var mark_count = 0
  for spot, i in List.filled_by(points.size, i => i).sorted_by(i => cells[i]) {
    plan.floor.add(cells[i])
    plan.points.push(points[i])
    (plan.cells[spot], plan.spots[cells[i]]) = (u16(cells[i]), u8(spot))
    if cellar.marks.has(points[i]) {
      plan.marks[mark_count] = u32(cells[i])
      mark_count += 1
    }
  }

  plan
}

// Moves some squares to the top left of a Grid, if they fit.
fn cells_at(rows: [Int], columns: [Int]) -> List<Int>? {
  claim if result is some(cells) {
    every cell in cells { cell >= 0 and cell / 32 < 15 and cell % 32 < 31 }
  }

  (top, left) = (try rows.min(), try columns.min())
  if rows.any(row => row - top >= grid.max_rows) { return none }
  if columns.any(column => column - left >= grid.max_columns) { return none }
  List.filled_by(rows.size, i => 32 * (rows[i] - top) + columns[i] - left)
}

pub inline fn Plan.cell(self, spot: Spot) -> Cell { Int(@cells[spot]) }

// The cell has to be floor.
pub inline fn Plan.spot(self, cell: Cell) -> Spot { @spots[cell] }

pub fn Plan.spot_at(self, point: Point) -> Spot {
  u8(@points.find(point) else panic("the point isn't floor"))
}

pub inline fn Plan.mark(self, lane: Lane16) -> Cell { Int(@marks[lane]) }
