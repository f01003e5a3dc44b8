// One part of a deep search's states, which only one core changes at a time.
//
// A hash table with open addressing finds them. A slot's low bits hold a state's id plus one, and
// the rest hold part of its hash, so that a probe seldom has to look at another state.
import ./tree { Link, Tree }

// It's fixed, so that a search gives the same answer on any number of cores.
pub const shard_count = 16

const empty: u32 = 0
const initial_slots = 32
const prefetch_distance = 16
const large_batch = 32

pub inline fn shard_of(hash: u64) -> Int { Int((hash >> 32) % shard_count) }

// A state to store, with the low half of its hash and a lower bound on the pushes that remain.
pub data Offer { link: Link, hash: u32, remaining: u32 }

// A state's estimate is its pushes so far plus the bound on those that remain.
pub type Shard {
  pub readonly links: List<Link> = [],
  slots: List<u32> = List.filled(initial_slots, empty),

  // layers[i][r] holds the waiting states whose estimate is `estimate + i`, with r remaining.
  layers: List<List<List<u32>>> = [],
  estimate: Int = 0,

  // The states to expand in the next round.
  pub readonly due: List<u32> = [],
}

pub fn Shard.new() -> Shard { Shard {} }

// Stores the states that are new, or that these offers reach sooner. Their parents are counted from
// `first_node`. Returns false if that would take the shard past `capacity` states.
pub simd fn Shard.accept(
  edit self,
  tree: Tree,
  offers: [Offer],
  first_node: u32,
  capacity: Int,
) -> Bool {
  for offer in offers.first_items(prefetch_distance) { @slots.prefetch(@home(offer.hash)) }
  for i, offer in offers {
    if offers.get(i + prefetch_distance) is some(later) { @slots.prefetch(@home(later.hash)) }
    link = Link { ..offer.link, parent: first_node + offer.link.parent }
    slot = @find_slot(tree, link, offer.hash)
    var id = @links.size
    if @slots[slot] == empty {
      if id >= capacity { return false }
      @links.push(link)
      @fill(slot, id, offer.hash)
      if 5 * @links.size > 4 * @slots.size { @grow(tree) }
    } else {
      id = @home(@slots[slot]) - 1
      if tree.pushes(@links[id]) <= tree.pushes(link) { continue }
      @links[id] = link
    }

    @schedule(u32(id), tree.pushes(link), offer.remaining)
  }

  true
}

inline fn Shard.home(self, hash: u32) -> Int { Int(hash) & (@slots.size - 1) }

// Returns the state's slot, or the empty one where it belongs.
inline fn Shard.find_slot(self, tree: Tree, link: Link, hash: u32) -> Int {
  // A shared hash alone never makes two states one.
  claim @slots[result] == empty or tree.is_same_state(@links[@home(@slots[result]) - 1], link)

  var slot = @home(hash)
  while @slots[slot] != empty {
    is_likely = @slots[slot] ^ hash < @slots.size
    if is_likely and tree.is_same_state(@links[@home(@slots[slot]) - 1], link) { break }
    slot = (slot + 1) & (@slots.size - 1)
  }

  slot
}

inline fn Shard.fill(edit self, slot: Int, id: Int, hash: u32) {
  @slots[slot] = u32(Int(hash) - @home(hash) + id + 1)
}

fn Shard.grow(edit self, tree: Tree) {
  // While the table is small, a larger step saves rebuilding and wastes little.
  slot_count = @slots.size * (if @slots.size < 1 << 13 { 4 } else { 2 })
  @slots = []
  @slots = List.filled(slot_count, empty)
  var hashes = [u32(0); prefetch_distance]
  for first in 0..@links.size by prefetch_distance {
    count = min(prefetch_distance, @links.size - first)
    for i in 0..count {
      if @links.get(first + prefetch_distance + i) is some(later) {
        tree.nodes.prefetch(later.parent)
      }

      hashes[i] = u32.wrap(tree.hash(@links[first + i]))
      @slots.prefetch(@home(hashes[i]))
    }

    for i in 0..count {
      var slot = @home(hashes[i])
      while @slots[slot] != empty { slot = (slot + 1) & (slot_count - 1) }
      @fill(slot, first + i, hashes[i])
    }
  }
}

pub inline fn Shard.schedule(edit self, id: u32, pushes: Int, remaining: Int) {
  at = pushes + remaining - @estimate
  while @layers.size <= at { @layers.push([]) }
  edit layer = @layers[at]
  while layer.size <= remaining { layer.push([]) }
  layer[remaining].push(id)
}

// Fills `due` with about `count` states of the current estimate. In a small batch, they're the
// nearest to being solved. A larger one means that those have led nowhere for a while, perhaps
// after an early mistake, so half of it comes from every distance.
pub fn Shard.choose_due(edit self, tree: Tree, count: Int) {
  @due.clear()
  if @layers.is_empty() { return }
  distances = @layers[0].count(bucket => not bucket.is_empty())
  if count >= large_batch and distances > 0 {
    for remaining in 0..@layers[0].size {
      @take_due(tree, remaining, @due.size + count.ceil_div(2 * distances))
    }
  }

  for remaining in 0..@layers[0].size { @take_due(tree, remaining, count) }
}

// Moves the newest states from a bucket, until `due` has `count` of them.
inline fn Shard.take_due(edit self, tree: Tree, remaining: Int, count: Int) {
  edit bucket = @layers[0][remaining]
  while @due.size < count and not bucket.is_empty() {
    kept = max(bucket.size - (count - @due.size), 0)
    for id in bucket[kept..] { tree.nodes.prefetch(@links[id].parent) }
    for id in bucket[kept..] {
      // A state is scheduled again when it's reached sooner, and its old entry is left behind.
      if tree.pushes(@links[id]) + remaining == @estimate { @due.push(id) }
    }

    bucket.truncate(kept)
  }
}

pub fn Shard.is_exhausted(self) -> Bool { @layers.is_empty() }

// No state of the current estimate may be waiting.
pub fn Shard.raise_estimate(edit self) {
  if not @layers.is_empty() { _ = @layers.remove(0) }
  @estimate += 1
}
