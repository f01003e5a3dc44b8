// Shows that a state can't be solved within a budget of pushes, mostly for lack of backstops.
//
// The pairing says how many pushes each barrel can afford. Its trail is the cells that it can visit
// with those, on its way to a mark. A roll can end only at a wall or at another barrel's trail, so
// some marks turn out to be further away. That leaves the barrels less to spend, and so on, until
// the budget is broken or nothing changes.
import masks { Lane16 }
import ./chart { Chart }
import ./grid { Grid, Way, opposite }
import ./pairing { Costs, Pairing, by_mark, far, max_cost }
import ./placement { Placement }
import ./plan { Plan }
import ./pushes { Scene }

// This is all scratch space. Each array has an item for each barrel.
pub type Outlook {
  pairing: Pairing,

  // The most pushes that a barrel can spend on getting to each mark, or -1 if that's too few.
  allowances: [Costs; 16],

  // What each mark costs along the trail, and the cells where a backstop would extend it.
  costs: [Costs; 16],
  trails: [Grid; 16],
  wanted: [Grid; 16],

  // For each way, the cells of the barrels whose trails begin with such a push.
  openings: [Grid; 4],
}

pub fn Outlook.new(chart: Chart) -> Outlook {
  Outlook {
    pairing: Pairing(chart.plan.barrel_count),
    allowances: [[0; 16]; 16],
    costs: [[0; 16]; 16],
    trails: [Grid(); 16],
    wanted: [Grid(); 16],
    openings: [Grid(); 4],
  }
}

// All that each barrel might do in any solution: the cells that it visits, and the marks that it
// ends on, which are those whose cost isn't `far`.
pub data Prospects { placement: Placement, trails: [Grid; 16], costs: [Costs; 16] }

// Returns none if the placement turns out to be hopeless.
pub fn Prospects.of(chart: Chart, placement: Placement) -> Prospects? {
  pairing = try chart.distances.pair_up(chart.plan, placement)
  var outlook = Outlook(chart), rests = [[i16(0); 16]; 16]
  pairing.find_rests(edit rests)
  scene = Scene(chart.plan, placement)
  if not outlook.allows(chart, placement, scene, pairing, rests, none) { return none }
  Prospects { placement, trails: outlook.trails, costs: outlook.pairing.costs }
}

pub fn Prospects.is_fixed(self, plan: Plan, barrel: Lane16) -> Bool {
  @trails[barrel] == Grid.only(plan.cell(@placement.spots[barrel]))
}

// Below this, no barrel's cost has been capped.
pub type Budget = i16 where 0 <= it < max_cost

// How a budget is spent. An upright barrel's pushes to a mark are always odd or always even, so its
// detours come in twos. `pushes` is what's left for the shortest ways and the lying barrels.
type Split { pushes: i16, detours: i16 }

// Costs are capped, so with no budget, every trail has to be affordable on top of any pairing.
const unlimited = Split { pushes: 2 * far, detours: far / 2 }

// Returns false only if no solution has at most `budget` pushes. With no budget, it returns false
// only if there's no solution at all. The pairing and its rests have to be the placement's.
pub simd fn Outlook.allows(
  edit self,
  chart: Chart,
  placement: Placement,
  scene: Scene,
  pairing: Pairing,
  rests: [Costs; 16],
  budget: Budget?,
) -> Bool {
  var split = if budget is some(pushes) { Split { pushes, detours: 0 } } else { unlimited }
  while split.pushes >= pairing.total {
    (@pairing, @allowances) = (pairing, rests)
    if @settle(chart, placement, scene, split) { return true }
    if budget is none { break }
    split = Split { pushes: split.pushes - 2, detours: split.detours + 2 }
  }

  false
}

inline fn Outlook.settle(
  edit self,
  chart: Chart,
  placement: Placement,
  scene: Scene,
  split: Split,
) -> Bool {
  loop {
    open = @share_out(chart, placement, split)
    @trace_all(chart, placement, open)
    @pin_stuck_barrels(chart, placement, scene)

    var has_changed = false
    for barrel in 0..chart.plan.barrel_count {
      (allowed, known, traced) = (@allowances[barrel], @pairing.costs[barrel], @costs[barrel])

      // An upright barrel's detours have been paid for already.
      charged = if placement.tilt(barrel) == 1 { traced } else { known }
      costs = by_mark(k => if traced[k] > allowed[k] { far } else { max(known[k], charged[k]) })
      has_changed |= masks.bitmask_x16(k => (allowed[k] >= 0) & (costs[k] != known[k])) != 0
      if not @pairing.raise(barrel, costs) or @pairing.total > split.pushes { return false }
    }

    if not has_changed { return true }
    @pairing.find_rests(edit @allowances)
  }
}

// Turns the rests in `allowances` into allowances. Returns the floor that's in reach past all the
// barrels that can afford to move.
inline fn Outlook.share_out(edit self, chart: Chart, placement: Placement, split: Split) -> Grid {
  var fixed = Grid()
  for barrel in 0..chart.plan.barrel_count {
    (rests, known, tilt) = (@allowances[barrel], @pairing.costs[barrel], placement.tilt(barrel))
    most = by_mark(k => if tilt == 1 { split.pushes - rests[k] } else { known[k] + split.detours })
    allowed =
      by_mark(k => if known[k] + rests[k] <= min(split.pushes, far - 1) { most[k] } else { -1 })
    @allowances[barrel] = allowed
    is_fixed = masks.bitmask_x16(k => allowed[k] > 0) == 0
    fixed = fixed.union(Grid.only_if(is_fixed, chart.plan.cell(placement.spots[barrel])))
  }

  Grid.only(chart.plan.cell(placement.keeper)).flood(chart.plan.floor.without(fixed))
}

// Grows the trails from where the barrels are, so that two can't each be the other's only way out.
inline fn Outlook.trace_all(edit self, chart: Chart, placement: Placement, open: Grid) {
  count = chart.plan.barrel_count
  @openings = [Grid(); 4]
  var on_a_trail = Grid(), on_two_trails = Grid()
  for barrel in 0..count {
    @trails[barrel] = Grid.only(chart.plan.cell(placement.spots[barrel]))
    on_a_trail = on_a_trail.union(@trails[barrel])
  }

  // The upright barrels are in the low half, so that they go first.
  lying = u32(placement.lying)
  var pending = (((u32(1) << count) - 1) ^ lying) | (lying << 16)
  while pending != 0 {
    barrel = pending.trailing_zeros() & 15
    pending &= pending - 1
    before = @trails[barrel]
    @trace(chart, placement, barrel, open, on_two_trails.union(on_a_trail.without(before)))
    added = @trails[barrel].without(before)
    on_two_trails = on_two_trails.union(on_a_trail.intersection(added))
    on_a_trail = on_a_trail.union(added)
    if pending != 0 { continue }

    for other in 0..count {
      backstops = on_two_trails.union(on_a_trail.without(@trails[other]))
      pending |= u32(@wanted[other].has_any(backstops)) << other
    }
  }
}

// Frees the barrels in the order in which the keeper could get to them. Any others never move.
inline fn Outlook.pin_stuck_barrels(edit self, chart: Chart, placement: Placement, scene: Scene) {
  movers = @openings[0].union(@openings[1]).union(@openings[2]).union(@openings[3])
  var free = scene.free, reach = scene.reach
  loop {
    var freed = Grid()
    grid.each_way(way => {
      has_room = reach.shifted(way).intersection(free.shifted(opposite(way)))
      freed = freed.union(@openings[way].intersection(has_room))
    })

    if free.has_all(freed) { break }
    free = free.union(freed)
    if free.has_all(movers) { return }
    reach = reach.union(freed).flood(free)
  }

  for barrel in 0..chart.plan.barrel_count {
    if free.has(chart.plan.cell(placement.spots[barrel])) { continue }
    costs = @costs[barrel]
    @costs[barrel] = by_mark(k => if costs[k] == 0 { 0 } else { far })
  }
}

// Searches breadth first for where one barrel can go.
inline fn Outlook.trace(
  edit self,
  chart: Chart,
  placement: Placement,
  barrel: Lane16,
  open: Grid,
  backstops: Grid,
) {
  (tilt, allowed) = (placement.tilt(barrel), @allowances[barrel])
  marks = masks.bitmask_x16(k => allowed[k] > 0)
  start = chart.plan.cell(placement.spots[barrel])
  var front = Grid.only(start)
  var trail = Grid(), wanted = Grid(), costs = [far; 16], pushes: i16 = 0
  while not front.is_empty() {
    trail = trail.union(front)
    arrived = front.has_each(chart.plan.marks)
    costs = by_mark(k => if i16(arrived[k]) == 1 { pushes } else { costs[k] })
    pushes += 1

    var affordable = Grid(), pending = marks
    while pending != 0 {
      mark = pending.trailing_zeros()
      pending &= pending - 1
      affordable =
        affordable.union(chart.distances.within(@allowances[barrel][mark] - pushes, tilt, mark))
    }

    affordable = affordable.without(trail)
    if affordable.is_empty() { break }
    var next = Grid()
    grid.each_way(way => {
      var ends = front.intersection(open.shifted(way)).shifted(way).intersection(open)
      if tilt == 1 {
        ends = ends.slid(way, open).intersection(chart.distances.stops[way])
        unstopped = ends.intersection(open.without(backstops).shifted(opposite(way)))
        ends = ends.without(unstopped)
        wanted = wanted.union(unstopped.intersection(affordable).shifted(way))
      }

      next = next.union(ends)
      if pushes == 1 {
        @openings[way] = @openings[way].union(Grid.only_if(ends.has_any(affordable), start))
      }
    })

    front = next.intersection(affordable)
  }

  (@trails[barrel], @wanted[barrel]) = (trail, wanted)
  @costs[barrel] = by_mark(k => if costs[k] == far { far } else { min(costs[k], max_cost) })
}
