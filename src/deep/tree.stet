// The states of a deep search. Most are never expanded, and each takes one word: a link, which says
// how it differs from the state before it. Only one that has successors is also kept whole.
import random
import ./placement { Placement, Tilt }
import ./plan { BarrelCount, Spot }

// The parent's barrels, with one of them moved. The keeper is on the lowest spot within reach.
pub data Link { parent: u32, barrel: u8, to: Spot, keeper: Spot }

// The barrels are in the order of the marks that they're paired with. `pushes` counts those that
// reach one of this node's successors.
pub data Node { spots: [Spot; 16], lying: u16, parent: u32, pushes: u32 }

// The first node stands before the start, whose link moves nothing.
pub type Tree {
  barrel_count: BarrelCount,
  pub readonly nodes: List<Node>,

  // A state's hash is the XOR of a number for each upright barrel, each lying one and the keeper.
  numbers: List<[u64; 256]>,
}

pub fn Tree.new(barrel_count: BarrelCount) -> Tree {
  var rng = random.new(1), numbers = List.filled(3, [u64(0); 256])
  for edit row in numbers {
    for edit number in row { number = u64(rng.below(1 << 62)) }
  }

  Tree { barrel_count, nodes: [], numbers }
}

pub fn Tree.extend(edit self, nodes: [Node]) { @nodes.extend(nodes) }

pub inline fn Tree.pushes(self, link: Link) -> Int { @nodes[link.parent].pushes }

pub inline fn Tree.placement(self, link: Link) -> Placement {
  spec parent = @nodes[link.parent]
  claim result.lying == parent.lying and result.keeper == link.keeper
  claim every k in 0..16 {
    result.spots[k] == if k == link.barrel { link.to } else { parent.spots[k] }
  }

  (before, lying) = (@nodes[link.parent].spots, @nodes[link.parent].lying)
  var spots = [u8(0); 16]
  for k in 0..16 {
    spots[k] = if u8(k) == link.barrel { link.to } else { before[k] }
  }

  Placement { spots, lying, keeper: link.keeper }
}

pub inline fn Tree.barrel_hash(self, tilt: Tilt, spot: Spot) -> u64 { @numbers[tilt][spot] }

pub inline fn Tree.keeper_hash(self, spot: Spot) -> u64 { @numbers[2][spot] }

pub inline fn Tree.hash(self, link: Link) -> u64 {
  node = @nodes[link.parent]
  tilt = Int((node.lying >> Int(link.barrel)) & 1)
  var hash = @keeper_hash(link.keeper)
  hash ^= @barrel_hash(tilt, node.spots[link.barrel]) ^ @barrel_hash(tilt, link.to)
  for barrel in 0..@barrel_count {
    hash ^= @barrel_hash(Int((node.lying >> barrel) & 1), node.spots[barrel])
  }

  hash
}

// Barrels of one kind are alike, so their order doesn't matter.
pub inline fn Tree.is_same_state(self, a: Link, b: Link) -> Bool {
  claim result
    == (a.keeper == b.keeper and has_each_barrel(@placement(b), @placement(a), @barrel_count))

  are_all_among(pieces(@placement(a)), pieces(@placement(b)), @barrel_count)
    and a.keeper == b.keeper
}

// No two of a state's barrels share a spot, so if this holds one way round, it holds both ways.
spec fn has_each_barrel(whole: Placement, part: Placement, count: BarrelCount) -> Bool {
  every k in 0..count {
    any j in 0..count {
      whole.spots[j] == part.spots[k] and whole.tilt(j) == part.tilt(k)
    }
  }
}

inline fn are_all_among(ours: [u16; 16], theirs: [u16; 16], count: BarrelCount) -> Bool {
  claim result == every k in 0..count {
    any j in 0..count { theirs[j] == ours[k] }
  }

  var unmatched = [u16(0); 16], left: u16 = 0
  for k in 0..16 { unmatched[k] = u16(u16(k) < u16(count)) }
  for at, piece in theirs[..count] {
    invariant every k in 0..16 {
      (unmatched[k] == 0) == (k >= count or any j in 0..at { theirs[j] == ours[k] })
    }

    for k in 0..16 {
      unmatched[k] = if ours[k] == piece { 0 } else { unmatched[k] }
    }
  }

  for k in 0..16 {
    invariant (left == 0) == every j in 0..k { unmatched[j] == 0 }

    left |= unmatched[k]
  }

  left == 0
}

inline fn pieces(placement: Placement) -> [u16; 16] {
  claim every k in 0..16 { result[k] == placement.spots[k] + 256 * placement.tilt(k) }

  var found = [u16(0); 16]
  for k in 0..16 {
    found[k] =
      u16(placement.spots[k]) | (if placement.lying & (u16(1) << k) == 0 { 0 } else { 256 })
  }

  found
}

// Returns the barrels after each push on the way to a state. Only the last has its keeper.
pub fn Tree.path_to(self, link: Link) -> List<Placement> {
  var path: List<Placement> = [@placement(link)], at = link.parent
  while at != 0 {
    path.push(Placement { spots: @nodes[at].spots, lying: @nodes[at].lying, keeper: link.keeper })
    at = @nodes[at].parent
  }

  path[..path.size - 1].reversed()
}
