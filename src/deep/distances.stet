// The fewest pushes that take a barrel to each mark, if no other is in its way.
//
// These are closer to the truth than the plain search's. They know which side of the barrel the
// keeper is on, and they let a roll end only at the stops that they're given.
import masks { Lane16 }
import ./areas { Areas }
import ./grid { Cell, Grid, behind }
import ./pairing { Costs, Pairing, by_mark, far, max_cost }
import ./placement { Placement, Tilt }
import ./plan { Plan, Spot }

// For each way, the cells where a roll in that direction may end.
pub type Stops = [Grid; 4]

pub type Distances {
  pub readonly stops: Stops,

  // There are two rows, one for each tilt, for each area around each spot.
  rows: List<Costs>,

  // The first of those two, for each spot of the keeper's and then each of the barrel's.
  row_numbers: List<[u16; 256]>,

  // For each number of pushes, tilt and mark, the cells that are fewer pushes from that mark.
  catchments: List<[Grid; 32]>,
}

pub simd fn Distances.new(plan: Plan, areas: Areas, stops: Stops) -> Distances {
  var row_numbers = List.filled(plan.points.size, [u16(0); 256]), spots = List<Spot>()
  for number in 0..plan.points.size {
    spot = u8(number)
    (first, end) = areas.range(spot, spot)
    for keeper, edit numbers in row_numbers {
      side = areas.around(spot, spot, plan.cell(u8(keeper))) - first
      numbers[spot] = u16(spots.size + 2 * side)
    }

    spots.grow_by(2 * (end - first), spot)
  }

  rows = List.filled(spots.size, [far; 16])
  var distances = Distances { stops, rows, row_numbers, catchments: [] }
  distances.pull_from_marks(plan, spots)
  distances.draw_catchments(plan, spots)
  distances
}

// `spots` has each row's spot.
inline fn Distances.pull_from_marks(edit self, plan: Plan, spots: [Spot]) {
  var pending = Deque<Int>()
  for row, spot in spots {
    mark = plan.marks[..plan.barrel_count].find(u32(plan.cell(spot))) else continue
    @rows[row][mark] = 0
    pending.push_back(row)
  }

  while pending.pop_front() is some(row) {
    (to, tilt, costs) = (spots[row], row & 1, @rows[row])
    further = by_mark(k => if costs[k] < max_cost { costs[k] + 1 } else { costs[k] })
    each_pull(plan, @stops, tilt, to, to, (from, keeper) => {
      if @row_numbers[from][to] + tilt != row { return }
      edit known = @rows[@row_numbers[plan.spot(keeper)][from] + tilt]
      least = by_mark(k => min(known[k], further[k]))
      if least != known {
        known = least
        pending.push_back(@row_numbers[plan.spot(keeper)][from] + tilt)
      }
    })
  }
}

inline fn Distances.draw_catchments(edit self, plan: Plan, spots: [Spot]) {
  for row, costs in @rows {
    for mark, cost in costs {
      if cost == far { continue }
      while @catchments.size < cost + 2 { @catchments.push([Grid(); 32]) }
      @catchments[cost + 1][16 * (row & 1) + mark].add(plan.cell(spots[row]))
    }
  }

  for pushes in 1..@catchments.size {
    for i in 0..32 {
      @catchments[pushes][i] = @catchments[pushes][i].union(@catchments[pushes - 1][i])
    }
  }
}

// Visits each spot from which one push takes a barrel to `to`, with the cell that it's pushed from.
// Another barrel is on `other`, unless that's the same spot.
pub inline fn each_pull(
  plan: Plan,
  stops: Stops,
  tilt: Tilt,
  to: Spot,
  other: Spot,
  visit: fn(Spot, Cell),
) {
  (end, taken) = (plan.cell(to), plan.cell(other))
  for way in 0..4 {
    var from = behind(end, way)
    if from == taken or not plan.floor.has(from) { continue }
    if tilt == 1 and not stops[way].has(end) { continue }
    while behind(from, way) != taken and plan.floor.has(behind(from, way)) {
      visit(plan.spot(from), behind(from, way))
      if tilt == 0 { break }
      from = behind(from, way)
    }
  }
}

pub inline fn Distances.costs(self, tilt: Tilt, spot: Spot, keeper: Spot) -> Costs {
  @rows[@row_numbers[keeper][spot] + tilt]
}

pub inline fn Distances.costs_in(self, placement: Placement, barrel: Lane16) -> Costs {
  @costs(placement.tilt(barrel), placement.spots[barrel], placement.keeper)
}

// Returns the cells from which a barrel might get to the mark in at most so many pushes.
pub inline fn Distances.within(self, pushes: Int, tilt: Tilt, mark: Lane16) -> Grid {
  @catchments[(pushes + 1).clamp(0, @catchments.size - 1)][16 * tilt + mark]
}

// Returns the cheapest pairing, or none if the barrels can't each get to a different mark.
pub fn Distances.pair_up(self, plan: Plan, placement: Placement) -> Pairing? {
  var pairing = Pairing(plan.barrel_count)
  indifferent = pairing.indifferent()
  pairing.reset(_ => indifferent)
  for barrel in 0..plan.barrel_count {
    if not pairing.replace(barrel, @costs_in(placement, barrel)) { return none }
  }

  pairing
}
