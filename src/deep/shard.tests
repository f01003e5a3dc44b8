import random
import ./tree { Node }

fn key_of(tree: Tree, link: Link) -> List<Int> {
  placement = tree.placement(link)
  List.filled_by(3, b => 2 * Int(placement.spots[b]) + placement.tilt(b)).sorted()
    + [Int(link.keeper)]
}

test "each state is stored once, and comes due once, by its shortest route" (seed: u64) {
  var rng = random.new(seed), tree = Tree(3), shard = Shard(), fewest = Map<List<Int>, Int>()
  for parent in 0..300 {
    // Few spots are used, so that many states are repeated with their barrels in another order.
    var order: List<u8> = [0, 1, 2, 3, 255], spots = [u8(0); 16]
    rng.shuffle(edit order)
    spots[..3].copy_from(order[..3])
    pushes = rng.below(4)
    tree.extend([Node { spots, lying: u16(1) << rng.below(3), parent: 0, pushes: u32(pushes) }])

    link = Link { parent: u32(parent), barrel: u8(rng.below(3)), to: order[3], keeper: order[4] }
    expect shard.accept(
      tree,
      [Offer { link, hash: u32.wrap(tree.hash(link)), remaining: 2 }],
      0,
      99,
    )
    edit least = fewest.get_or_insert(key_of(tree, link), pushes)
    least = min(least, pushes)
  }

  expect shard.links.size == fewest.size
  batch = each(7, large_batch)
  while not shard.is_exhausted() {
    shard.choose_due(tree, batch)
    if shard.due.is_empty() { shard.raise_estimate() }
    for id in shard.due {
      expect fewest.swap_remove(key_of(tree, shard.links[id])) == shard.estimate - 2
    }
  }

  expect fewest.is_empty()
  for a in shard.links { expect shard.links.count(b => tree.is_same_state(a, b)) == 1 }
}

test "only a large batch has states that are far from being solved" {
  var tree = Tree(2), shard = Shard()
  tree.extend([Node { spots: [255; 16], lying: 0, parent: 0, pushes: 0 }])
  tree.extend([Node { spots: [255; 16], lying: 0, parent: 0, pushes: 1 }])
  for to in 0..100 {
    link = Link { parent: u32(to % 2), barrel: 0, to: u8(to), keeper: 254 }
    offer = Offer { link, hash: u32.wrap(tree.hash(link)), remaining: 1 - link.parent }
    expect shard.accept(tree, [offer], 0, 100)
  }

  shard.raise_estimate()
  batch = each(large_batch - 1, large_batch)
  shard.choose_due(tree, batch)
  expect shard.due.any(id => shard.links[id].parent == 0) == (batch == large_batch)
}
