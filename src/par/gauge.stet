// Tells which states and pushes can't lead to a solution in the pushes that are left.
//
// Any level has the plain search's bound. One that fits the deep search gets its closer ones.
import /src/board { Board, Push, State }
import /src/bound { Bound }
import /src/deep/chart { Chart }
import /src/deep/outlook { Budget, Outlook }
import /src/deep/pairing { Costs, far, least_sum }
import /src/deep/placement { Placement }
import /src/deep/plan { Plan, Spot }
import /src/deep/pushes { Scene }
import /src/rules { Cellar, Position }

pub type Gauge<n> = plain(Bound<n>) | charted(Charted)

type Charted {
  chart: Frozen<Chart>,

  // The spot of each square of floor.
  spots: List<Spot>,

  // These belong to the state that was last allowed.
  placement: Placement,
  rests: [Costs; 16] = [[0; 16]; 16],
  outlook: Outlook,
}

// The start has to be solvable.
pub fn Gauge.new<n>(board: Board<n>, cellar: Cellar, start: Position) -> Gauge<n> {
  plan = Plan.of(cellar) else return :plain(Bound.new(board))
  placement = Placement.of(plan, start)
  chart = Chart.of(plan, placement) else panic("a solvable level has no chart")
  var spots = List.filled(board.layout.size, u8(0))
  for spot, point in plan.points { spots[board.layout.square(point)] = u8(spot) }
  outlook = Outlook(chart)
  :charted(Charted { chart: Frozen.of(chart), spots, placement, outlook })
}

// Returns the memory that its copies share, if that grows with the level.
pub fn Gauge.shared_bytes<n>(self) -> Int {
  if self is :plain(bound) { bound.shared_bytes() } else { 0 }
}

// Returns false only if the state can't be solved in so many pushes.
pub fn Gauge.allows<n>(edit self, state: State<n>, pushes: Int) -> Bool {
  match edit self {
    :plain(bound) => bound.measure(state.barrels) is some(least) and least <= pushes
    :charted(charted) => charted.allows(state, pushes)
  }
}

// The same, for a solution that begins with this push, from the state that was last allowed. It's
// much quicker, but rules out less.
pub fn Gauge.allows_push<n>(edit self, push: Push, pushes: Int) -> Bool {
  match edit self {
    :plain(bound) => bound.measure_after(push) is some(least) and least < pushes
    :charted(charted) => charted.least_after(push) < min(pushes, far)
  }
}

simd fn Charted.allows<n>(edit self, state: State<n>, pushes: Int) -> Bool {
  var placement = Placement { spots: [0; 16], lying: 0, keeper: @spots[state.keeper] }, barrel = 0
  state.barrels.each((square, kind) => {
    placement.spots[barrel] = @spots[square]
    placement.lying |= u16(kind is :lying) << barrel
    barrel += 1
  })

  @placement = placement
  pairing = @chart.distances.pair_up(@chart.plan, placement) else return false
  in_pairs = @chart.pairs.bound(@chart.plan, @chart.areas, placement, pairing) else return false
  if in_pairs > pushes { return false }

  pairing.find_rests(edit @rests)
  scene = Scene(@chart.plan, placement)
  @outlook.allows(@chart, placement, scene, pairing, @rests, Budget.of(pushes))
}

simd fn Charted.least_after(self, push: Push) -> Int {
  (from, to) = (@spots[push.from], @spots[push.to])
  barrel = @placement.spots.find(from) else panic("the push moves no barrel")
  least_sum(@chart.distances.costs(@placement.tilt(barrel), to, from), @rests[barrel])
}
