// Expands one shard's due states. It only reads what's shared, and leaves what it finds in itself.
import masks { Lane16 }
import ./chart { Chart }
import ./outlook { Budget, Outlook }
import ./pairing { Costs, Pairing, far, least_sum }
import ./placement { Placement }
import ./pushes { LastPush, Push, Scene }
import ./shard { Offer, Shard, shard_count, shard_of }
import ./snares { Snares }
import ./tree { Link, Node, Tree }

// A state that's been put off until it has this many pushes to spare may be hopeless.
const suspicious_slack = 8

// Proving a pattern is slow, so it's tried after every push near the start, where the traps that
// a designer is shown lie, and after a sample of the rest.
const early_pushes = 3
const sample_rate = 1024

// A push from a state that takes `pushes` to reach.
pub data Encounter { before: Link, pushes: Int, barrel: Lane16, push: Push }

// A state that needs more pushes than its estimate left it.
pub data Delay { id: u32, pushes: Int, remaining: Int }

pub type Expander {
  // The offers for each shard, whose parents are numbered by their place in `nodes`.
  pub readonly offers: List<List<Offer>> = List.filled_by(shard_count, _ => List<Offer>()),
  pub readonly nodes: List<Node> = [],
  pub readonly delays: List<Delay> = [],
  pub readonly solved: Link? = none,

  // The pushes that ran into a known pattern, with its number, and some that might show a new one.
  pub readonly caught: List<(Int, Encounter)> = [],
  pub readonly suspects: List<Encounter> = [],

  // These belong to the state that's being expanded.
  pairing: Pairing,
  rests: [Costs; 16] = [[0; 16]; 16],
  outlook: Outlook,
}

pub fn Expander.new(chart: Chart) -> Expander {
  Expander { pairing: Pairing(chart.plan.barrel_count), outlook: Outlook(chart) }
}

pub simd fn Expander.run(
  edit self,
  chart: Chart,
  snares: Snares,
  tree: Tree,
  shard: Shard,
  estimate: Int,
) {
  for edit offers in @offers { offers.clear() }
  @nodes.clear()
  @delays.clear()
  @caught.clear()
  @suspects.clear()
  for id in shard.due {
    link = shard.links[id]
    (placement, pushes) = (tree.placement(link), tree.pushes(link))
    @pair_up(chart, placement, link.barrel)
    if @pairing.total == 0 {
      @solved = link
      return
    }

    (budget, scene) = (estimate - pushes, Scene(chart.plan, placement))
    remaining = @closer_bound(chart, placement, scene, budget) else continue
    if remaining > budget {
      @delays.push(Delay { id, pushes, remaining })
    } else {
      @expand(chart, snares, tree, link, placement, scene, estimate)
    }
  }
}

// The other barrels are already in the order of their marks.
inline fn Expander.pair_up(edit self, chart: Chart, placement: Placement, moved: Lane16) {
  @pairing.reset(barrel => chart.distances.costs_in(placement, barrel))
  if not @pairing.replace(moved, @pairing.costs[moved]) { panic("a stored state has no pairing") }
}

// Tries the bounds that are too slow for every successor, until one breaks the budget. If none
// does, it has filled in `rests`. Returns none if the state is hopeless.
inline fn Expander.closer_bound(
  edit self,
  chart: Chart,
  placement: Placement,
  scene: Scene,
  budget: Int,
) -> Int? {
  in_pairs = try chart.pairs.bound(chart.plan, chart.areas, placement, @pairing)
  if in_pairs > budget { return in_pairs }

  @pairing.find_rests(edit @rests)
  pushes = Budget.of(budget) else return budget
  if @outlook.allows(chart, placement, scene, @pairing, @rests, pushes) { return budget }
  if budget - @pairing.total >= suspicious_slack
      and not @outlook.allows(chart, placement, scene, @pairing, @rests, none) {
    return none
  }

  budget + 1
}

inline fn Expander.expand(
  edit self,
  chart: Chart,
  snares: Snares,
  tree: Tree,
  link: Link,
  placement: Placement,
  scene: Scene,
  estimate: Int,
) {
  plan = chart.plan
  came_from = plan.cell(tree.nodes[link.parent].spots[link.barrel])
  last: LastPush? = if link.parent == 0 {
    none
  } else {
    LastPush(scene, Push.between(placement.tilt(link.barrel), came_from, plan.cell(link.to)))
  }

  (pushes, barrels_hash) = (tree.pushes(link) + 1, tree.hash(link) ^ tree.keeper_hash(link.keeper))
  var has_successors = false
  scene.each_push(plan, placement, (barrel, push) => {
    if last is some(earlier) and earlier.belongs_after(push) { return }
    (from, to) = (placement.spots[barrel], plan.spot(push.to))
    moved_hash = barrels_hash ^ tree.barrel_hash(push.tilt, from) ^ tree.barrel_hash(push.tilt, to)
    if snares.find(scene, push, to) is some(number) {
      @caught.push((number, Encounter { before: link, pushes: pushes - 1, barrel, push }))
      return
    }

    if pushes <= early_pushes or moved_hash % sample_rate == 0 {
      @suspects.push(Encounter { before: link, pushes: pushes - 1, barrel, push })
    }

    remaining = least_sum(chart.distances.costs(push.tilt, to, from), @rests[barrel])
    if remaining >= far { return }
    if (push.tilt == 1) & (not chart.distances.stops[push.way].has(push.to)) { return }

    keeper = plan.spot(scene.keeper_after(push))
    hash = moved_hash ^ tree.keeper_hash(keeper)
    @offers[shard_of(hash)].push(Offer {
      link: Link { parent: u32(@nodes.size), barrel: @pairing.marks[barrel], to, keeper },
      hash: u32.wrap(hash),
      remaining: u32(max(remaining, estimate - pushes)),
    })

    has_successors = true
  })

  if has_successors {
    @nodes.push(node_of(chart, placement, @pairing, link.parent, pushes))
  }
}

pub inline fn node_of(
  chart: Chart,
  placement: Placement,
  pairing: Pairing,
  parent: u32,
  pushes: Int,
) -> Node {
  var node = Node { spots: [0; 16], lying: 0, parent, pushes: u32(pushes) }
  for barrel in 0..chart.plan.barrel_count {
    mark = Int(pairing.marks[barrel])
    node.spots[mark] = placement.spots[barrel]
    node.lying |= u16(placement.tilt(barrel)) << mark
  }

  node
}
