// The cheapest pairing of up to 16 barrels with marks, kept up to date as one barrel's costs
// change.
//
// Barrels and marks are both numbered by lane. If a barrel takes another's mark, that one takes a
// third, and so on until the chain ends at the mark that the first gave up. So the cheapest change
// is a shortest path between two marks.
import masks { Lane16 }
import ./plan { BarrelCount }

// A cost for each mark. Lanes past the last mark are `far`.
pub type Costs = [i16; 16]

// A barrel's cost is either at most `max_cost`, or `far`, which is more than any sum of the others.
pub const max_cost: i16 = 250
pub const far: i16 = 4096

pub inline fn by_mark(cost: fn(Lane16) -> i16) -> Costs {
  var costs = [i16(0); 16]
  for k in 0..16 { costs[k] = cost(k) }
  costs
}

pub inline fn least_sum(a: Costs, b: Costs) -> Int {
  sums = by_mark(k => a[k] + b[k])
  var least = i16.max_value()
  for k in 0..16 { least = min(least, sums[k]) }
  least
}

pub type Pairing {
  count: BarrelCount,
  pub readonly costs: [Costs; 16],

  // Each barrel's mark.
  pub readonly marks: [u8; 16],
  pub readonly total: Int,
}

pub fn Pairing.new(count: BarrelCount) -> Pairing {
  Pairing { count, costs: [[far; 16]; 16], marks: [0; 16], total: 0 }
}

// Gives each barrel the mark with its own number, which has to be a cheapest pairing.
pub inline fn Pairing.reset(edit self, costs_of: fn(Lane16) -> Costs) {
  @marks = [0, 1, 2, 3, 4, 5, 6, 7, 8, 9, 10, 11, 12, 13, 14, 15]
  var total = 0
  for barrel in 0..@count {
    @costs[barrel] = costs_of(barrel)
    total += @costs[barrel][barrel]
  }

  @total = total
}

// The costs of a barrel that can have any mark for nothing, and so never changes what's cheapest.
pub inline fn Pairing.indifferent(self) -> Costs {
  count = i16(@count)
  by_mark(k => if i16(k) < count { 0 } else { far })
}

// Changes one barrel's costs. Returns false if no pairing is left, and this one is then unusable.
pub inline fn Pairing.replace(edit self, barrel: Lane16, costs: Costs) -> Bool {
  // This is Bellman-Ford. `takers` has the barrel that ends the cheapest chain to each mark.
  var lengths = costs, takers = [i16(barrel); 16]
  loop {
    before = lengths
    for other in 0..@count {
      if other == barrel { continue }
      row = @costs[other]
      so_far = before[@marks[other]] - @costs[other][@marks[other]]
      offered = by_mark(k => so_far + row[k])
      takers = by_mark(k => if offered[k] < lengths[k] { i16(other) } else { takers[k] })
      lengths = by_mark(k => min(lengths[k], offered[k]))
    }

    if masks.bitmask_x16(k => lengths[k] != before[k]) == 0 { break }
  }

  var mark = @marks[barrel]
  @total += lengths[mark] - @costs[barrel][mark]
  @costs[barrel] = costs
  while takers[mark] != i16(barrel) { mark = replace(edit @marks[takers[mark]], mark) }
  @marks[barrel] = mark
  @total < far
}

// Does what `replace` does, for costs that are nowhere lower.
pub inline fn Pairing.raise(edit self, barrel: Lane16, costs: Costs) -> Bool {
  if costs[@marks[barrel]] != @costs[barrel][@marks[barrel]] { return @replace(barrel, costs) }
  @costs[barrel] = costs
  true
}

// Sets rests[b][m] to the least that the other barrels cost if barrel b takes mark m. That's at
// least `far` if they can't be paired.
pub inline fn Pairing.find_rests(self, edit rests: [Costs; 16]) {
  // This is Floyd-Warshall. chains[b][m] is what it adds to move the barrel that has mark m along a
  // chain that ends at b's mark.
  var chains = [[2 * far; 16]; 16]
  for mover in 0..@count {
    own = @marks[mover]
    for barrel in 0..@count {
      chains[barrel][own] = @costs[mover][@marks[barrel]] - @costs[mover][own]
    }
  }

  for via in 0..@count {
    (to_via, mark) = (chains[via], @marks[via])
    for barrel in 0..@count {
      (row, onward) = (chains[barrel], chains[barrel][mark])
      chains[barrel] = by_mark(k => min(row[k], to_via[k] + onward))
    }
  }

  for barrel in 0..@count {
    (row, others) = (chains[barrel], i16(@total) - @costs[barrel][@marks[barrel]])
    rests[barrel] = by_mark(k => row[k] + others)
  }
}
