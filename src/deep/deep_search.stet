// An A* search for hard levels, which runs in rounds on all cores.
//
// In a round, each shard's nearest states are expanded, and then each shard stores the successors
// that belong to it. The estimate rises only when no shard has a state left that might meet it, so
// the first solved state has been reached by the fewest pushes.
import /src/rules { Position }
import ./chart { Chart }
import ./expander { Expander, node_of }
import ./placement { Placement }
import ./plan { Plan }
import ./pushes { Scene }
import ./shard { Offer, Shard, shard_count, shard_of }
import ./snares { Snares }
import ./subgame
import ./tree { Link, Tree }

// How many states a shard expands in a round. Few make a quick dive to a solution, and many keep
// the cores busy, so the number grows with the search.
const min_batch = 2
const max_batch = 512
const nodes_per_batch_item = 512

// A long search may mean that the start is hopeless. At this many states, and each time that
// they've grown by this factor, it's tested with smaller games.
const first_doubt = 16_000
const doubt_growth = 8

pub type Ending = found(Link) | exhausted | over_limit

pub type DeepSearch {
  pub readonly chart: Chart,
  pub readonly tree: Tree,
  start: Placement,
  limit: Int,
  next_doubt: Int = first_doubt,
  shards: List<Shard>,
  pub readonly expanders: List<Expander>,
  pub snares: Snares = Snares(),
  pub readonly estimate: Int = 0,
}

// Returns none if the start is hopeless without a search.
pub fn DeepSearch.of(plan: Plan, start: Placement, limit: Int) -> DeepSearch? {
  chart = try Chart.of(plan, start)
  pairing = try chart.distances.pair_up(plan, start)
  var tree = Tree(plan.barrel_count), shards = List.filled_by(shard_count, _ => Shard())
  tree.extend([node_of(chart, start, pairing, 0, 0)])

  keeper = plan.spot(Scene(plan, start).reach.lowest())
  link = Link { parent: 0, barrel: 0, to: tree.nodes[0].spots[0], keeper }
  offer = Offer { link, hash: u32.wrap(tree.hash(link)), remaining: u32(pairing.total) }
  _ = shards[shard_of(tree.hash(link))].accept(tree, [offer], 0, 1)
  expanders = List.filled_by(shard_count, _ => Expander(chart))
  DeepSearch { chart, tree, start, limit, shards, expanders }
}

pub fn DeepSearch.state_count(self) -> Int { @shards.sum(shard => shard.links.size) }

// Returns the position after each push on the way to a state. Where its keeper is means nothing.
pub fn DeepSearch.path_to(self, link: Link) -> List<Position> {
  @tree.path_to(link).map(placement => placement.position(@chart.plan))
}

// Plays one round. Returns none if the search goes on.
pub fn DeepSearch.advance(edit self) -> Ending? {
  if @state_count() >= @next_doubt {
    if subgame.is_refuted(@chart, @start, @next_doubt) { return :exhausted }
    @next_doubt *= doubt_growth
  }

  batch = (@tree.nodes.size / nodes_per_batch_item).clamp(min_batch, max_batch)
  while @shards.all(shard => shard.due.is_empty()) {
    for edit shard in @shards { shard.choose_due(@tree, batch) }
    if @shards.any(shard => not shard.due.is_empty()) { break }
    if @shards.all(shard => shard.is_exhausted()) { return :exhausted }
    for edit shard in @shards { shard.raise_estimate() }
    @estimate += 1
  }

  @expanders.parallel_each(
    (i, edit expander) => expander.run(@chart, @snares, @tree, @shards[i], @estimate)
  )
  if @expanders.first_where(expander => expander.solved is not none)?.solved is some(link) {
    // Every lower estimate has been ruled out, so a shorter solution means that a bound is wrong.
    if @tree.pushes(link) != @estimate { panic("a solution's length isn't the search's estimate") }
    return :found(link)
  }

  first_node = @tree.nodes.size
  for expander in @expanders { @tree.extend(expander.nodes) }
  offer_count = @expanders.sum(expander => expander.offers.sum(offers => offers.size))
  if @state_count() + offer_count <= @limit {
    @shards.parallel_each((i, edit shard) => {
      _ = deliver(edit shard, i, @tree, @expanders, first_node, @limit)
      shard.choose_due(@tree, batch)
    })

    return none
  }

  // Near the limit, the shards take turns, so that it's met exactly.
  for i in 0..shard_count {
    capacity = @shards[i].links.size + @limit - @state_count()
    if not deliver(edit @shards[i], i, @tree, @expanders, first_node, capacity) {
      return :over_limit
    }

    @shards[i].choose_due(@tree, batch)
  }

  none
}

// Gives a shard what the expanders have for it. Returns false if there's no room.
fn deliver(
  edit shard: Shard,
  number: Int,
  tree: Tree,
  expanders: [Expander],
  first_node: Int,
  capacity: Int,
) -> Bool {
  for delay in expanders[number].delays { shard.schedule(delay.id, delay.pushes, delay.remaining) }
  var first = first_node
  for expander in expanders {
    if not shard.accept(tree, expander.offers[number], u32(first), capacity) { return false }
    first += expander.nodes.size
  }

  true
}
