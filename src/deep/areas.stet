// The areas into which any two barrels divide the floor. For one barrel, name its spot twice.
import ./grid { Cell, Grid }
import ./plan { Plan, Spot }

// Areas are numbered from 0, and those of one pair of spots are in a row.
pub type Areas {
  // Each pair's first area, and then the number of areas.
  firsts: List<u32>,
  cells: List<Grid>,

  // Each area's two spots, with the lower one first.
  pub readonly spots: List<(Spot, Spot)>,
}

pub simd fn Areas.new(plan: Plan) -> Areas {
  var areas = Areas { firsts: [0], cells: [], spots: [] }
  for high in 0..plan.points.size {
    for low in 0..=high {
      barrels = Grid.only(plan.cell(u8(low))).union(Grid.only(plan.cell(u8(high))))
      var rest = plan.floor.without(barrels)
      while not rest.is_empty() {
        area = Grid.only(rest.lowest()).flood(rest)
        areas.cells.push(area)
        areas.spots.push((u8(low), u8(high)))
        rest = rest.without(area)
      }

      areas.firsts.push(u32(areas.cells.size))
    }
  }

  areas
}

// Returns the pair's first area, and the one after its last.
pub inline fn Areas.range(self, a: Spot, b: Spot) -> (Int, Int) {
  (low, high) = (Int(min(a, b)), Int(max(a, b)))
  pair = high * (high + 1) / 2 + low
  (@firsts[pair], @firsts[pair + 1])
}

// Returns the area that the keeper is in, who has to be on some other square of floor.
pub inline fn Areas.around(self, a: Spot, b: Spot, keeper: Cell) -> Int {
  (first, end) = @range(a, b)
  var area = first
  while area + 1 < end and not @cells[area].has(keeper) { area += 1 }
  area
}

pub inline fn Areas.lowest_cell(self, area: Int) -> Cell { @cells[area].lowest() }
