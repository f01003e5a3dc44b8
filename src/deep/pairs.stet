// What any two barrels cost together, beyond the sum of what each costs alone.
//
// The game with just two barrels is solved backward, from every pair of marks. Which marks they
// should take depends on the other barrels, so each mark has a price that's added to the pushes of
// the barrel that ends there. A solution pays every price once, so any prices give a true bound.
import ./areas { Areas }
import ./distances { Distances, Stops, each_pull }
import ./grid { Cell, Grid, ahead, behind }
import ./pairing { Costs, Pairing, least_sum }
import ./placement { Placement, Tilt }
import ./plan { Plan, Spot }

const hopeless: u16 = 0xffff

// A game that costs more is counted as this much, which is still a lower bound.
const max_game_cost = 16_000

// A barrel is named by twice its spot plus its tilt.
type Piece = Int where 0 <= it < 512

pub type Pairs {
  prices: Costs,

  // The pushes and prices that finish each game.
  costs: List<u16>,

  // Whether two pieces cost more together than alone, with the keeper in some area.
  clashes: List<[Bool; 512]>,
}

// A game's number has its area, and then a bit for the tilt on each of that area's spots.
inline fn game(areas: Areas, a: Piece, b: Piece, keeper: Cell) -> Int {
  4 * areas.around(u8(a >> 1), u8(b >> 1), keeper) + 2 * (min(a, b) & 1) + (max(a, b) & 1)
}

inline fn pieces_in(areas: Areas, number: Int) -> (Piece, Piece) {
  (low, high) = areas.spots[number >> 2]
  (piece(low, (number >> 1) & 1), piece(high, number & 1))
}

inline fn piece(spot: Spot, tilt: Tilt) -> Piece { 2 * Int(spot) + tilt }

// Returns the lowest prices at which every barrel is content with the mark that it's paired with.
pub fn fair_prices(plan: Plan, pairing: Pairing) -> Costs {
  var prices = [i16(0); 16], rests = [[i16(0); 16]; 16]
  pairing.find_rests(edit rests)
  for barrel in 0..plan.barrel_count {
    mark = pairing.marks[barrel]
    prices[mark] = rests[barrel][mark] - i16(least_sum(rests[barrel], [0; 16]))
  }

  prices
}

// Solves the games of the kinds of barrel that the start has.
pub fn Pairs.new(plan: Plan, areas: Areas, stops: Stops, start: Placement, prices: Costs) -> Pairs {
  var costs = List.filled(4 * areas.spots.size, hopeless), by_cost = List<List<u32>>()
  lying_count = start.lying.count_ones()
  for high in 0..plan.barrel_count {
    for low in 0..high {
      (first, end) = areas.range(plan.spot(plan.mark(low)), plan.spot(plan.mark(high)))
      for number in 4 * first..4 * end {
        lying = (number & 3).count_ones()
        if lying > lying_count or 2 - lying > plan.barrel_count - lying_count { continue }
        reach(edit costs, edit by_cost, number, prices[low] + prices[high])
      }
    }
  }

  var cost = 0
  while cost < by_cost.size {
    while by_cost[cost].pop() is some(number) {
      if costs[number] != cost { continue }
      (a, b) = pieces_in(areas, number)
      for (moved, other) in [(a, b), (b, a)] {
        each_pull(plan, stops, moved & 1, u8(moved >> 1), u8(other >> 1), (from, keeper) => {
          before = game(areas, piece(from, moved & 1), other, keeper)
          if costs[before] > cost + 1 and game(areas, a, b, plan.cell(from)) == number {
            reach(edit costs, edit by_cost, before, min(cost + 1, max_game_cost))
          }
        })
      }
    }

    cost += 1
  }

  Pairs { prices, costs, clashes: [] }
}

inline fn reach(edit costs: [u16], edit by_cost: List<List<u32>>, number: Int, cost: Int) {
  if costs[number] <= cost { return }
  costs[number] = u16(cost)
  while by_cost.size <= cost { by_cost.push([]) }
  by_cost[cost].push(u32(number))
}

// Returns where a roll can end: at a wall, or at a barrel with which it can still be cleared.
pub fn Pairs.stops(self, plan: Plan, areas: Areas) -> Stops {
  var stops = [Grid(); 4]
  for spot in 0..plan.points.size {
    cell = plan.cell(u8(spot))
    for way in 0..4 {
      (keeper, next) = (behind(cell, way), ahead(cell, way))
      if not plan.floor.has(keeper) { continue }
      can_stop = not plan.floor.has(next) or [0, 1].any(tilt => {
        @costs[game(areas, piece(u8(spot), 1), piece(plan.spot(next), tilt), keeper)] != hopeless
      })

      if can_stop { stops[way].add(cell) }
    }
  }

  stops
}

// This has to be called before `bound`, with the distances that its pairings will use.
pub simd fn Pairs.find_clashes(edit self, plan: Plan, areas: Areas, distances: Distances) {
  @clashes = List.filled(2 * plan.points.size, [false; 512])
  for number, cost in @costs {
    (a, b) = pieces_in(areas, number)
    keeper = plan.spot(areas.lowest_cell(number >> 2))
    alone = least_sum(distances.costs(a & 1, u8(a >> 1), keeper), @prices)
      + least_sum(distances.costs(b & 1, u8(b >> 1), keeper), @prices)
    if cost > alone { (@clashes[a][b], @clashes[b][a]) = (true, true) }
  }
}

// Returns a lower bound on the pushes that remain, or none if two barrels can never be cleared.
pub inline fn Pairs.bound(
  self,
  plan: Plan,
  areas: Areas,
  placement: Placement,
  pairing: Pairing,
) -> Int? {
  var alone = [i16(0); 16], pieces = [u16(0); 16], total = 0

  // A barrel counts in only one pair, so a costlier pair takes the place of those that it overlaps.
  var extras = [i16(0); 16], partners = [u8(0); 16]
  for a in 0..plan.barrel_count {
    alone[a] = i16(least_sum(pairing.costs[a], @prices))
    total += alone[a] - @prices[a]
    (pieces[a], partners[a]) = (u16(piece(placement.spots[a], placement.tilt(a))), u8(a))
    for b in 0..a {
      if not @clashes[pieces[a]][pieces[b]] { continue }
      cost = @costs[game(areas, pieces[a], pieces[b], plan.cell(placement.keeper))]
      if cost == hopeless { return none }
      extra = i16(cost) - alone[a] - alone[b]
      if extra <= extras[a] + extras[b] { continue }
      total += extra - extras[a] - extras[b]
      extras[partners[a]] = 0
      extras[partners[b]] = 0
      partners[partners[a]] = partners[a]
      partners[partners[b]] = partners[b]
      (extras[a], extras[b], partners[a], partners[b]) = (extra, extra, u8(b), u8(a))
    }
  }

  total
}

// Returns whether two of the first `count` barrels can never be cleared.
pub inline fn Pairs.has_hopeless_pair(
  self,
  plan: Plan,
  areas: Areas,
  placement: Placement,
  count: Int,
) -> Bool {
  for a in 0..count {
    ours = piece(placement.spots[a], placement.tilt(a))
    for b in 0..a {
      theirs = piece(placement.spots[b], placement.tilt(b))
      if not @clashes[ours][theirs] { continue }
      if @costs[game(areas, ours, theirs, plan.cell(placement.keeper))] == hopeless { return true }
    }
  }

  false
}
