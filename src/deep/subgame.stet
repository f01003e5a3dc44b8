// An easier game with only a few of a position's barrels. If it's lost, so is the position.
//
// The other barrels are in nobody's way. They can stop a roll anywhere on their trails, and each
// needs only to be left a mark that it could get to. Any solution of the position would win this
// game too, by ignoring their pushes.
import parallel
import ./chart { Chart }
import ./grid { Grid, ahead }
import ./outlook { Prospects }
import ./pairing { Costs, Pairing, by_mark, far, least_sum }
import ./placement { Placement }
import ./plan { Spot }
import ./pushes { Push, Scene }

// A state is one word, with a byte for each barrel's spot and the top one for the keeper's.
const max_players = 7

type Outcome = won | lost | unfinished

type Attempt { outcome: Outcome, state_count: Int }

// Games are played in batches. Most are won at once, so each may take a large share of the effort.
const batch_size = 32
const shares = 8

// Returns true only if the position is hopeless. It tries the games with the fewest barrels first,
// until they've stored about `effort` states.
pub fn is_refuted(chart: Chart, placement: Placement, effort: Int) -> Bool {
  prospects = Prospects.of(chart, placement) else return true
  var teams = List.filled_by(1 << chart.plan.barrel_count, players => u16(players)), spent = 0
  teams.retain(players => 2 <= players.count_ones() <= max_players)
  teams.sort_by_int(players => players.count_ones())
  for batch in teams.chunks(batch_size) {
    attempts = parallel.map(batch, players => play(chart, prospects, players, effort / shares))
    if attempts.any(attempt => attempt.outcome is :lost) { return true }
    spent += attempts.sum(attempt => attempt.state_count)
    if spent > effort { break }
  }

  false
}

// The barrels that play are in the first lanes, with the upright ones first.
type Subgame {
  count: Int where 0 <= it <= max_players,
  lying: u16,
  floor: Grid,
  backstops: Grid,

  // For each tilt, the trails of the barrels that play.
  trails: [Grid; 2],
  pairing: Pairing,
  rests: [Costs; 16] = [[0; 16]; 16],
  seen: Set<u64> = Set(),

  // The states that are waiting, by how far they seem to be from winning.
  waiting: List<List<u64>> = [],
}

// `players` has a bit for each barrel that plays. It gives up soon after `limit` states.
simd fn play(chart: Chart, prospects: Prospects, players: u16, limit: Int) -> Attempt {
  var game = Subgame(chart, prospects, players), outcome = Outcome.lost
  while game.waiting.find_where(states => not states.is_empty()) is some(distance) {
    if distance == 0 or game.seen.size > limit {
      outcome = if distance == 0 { :won } else { :unfinished }
      break
    }

    if game.waiting[distance].pop() is some(state) { game.expand(chart, state) }
  }

  Attempt { outcome, state_count: game.seen.size }
}

fn Subgame.new(chart: Chart, prospects: Prospects, players: u16) -> Subgame {
  (plan, start) = (chart.plan, prospects.placement)
  var game = Subgame {
    count: players.count_ones(),
    lying: 0,
    floor: plan.floor,
    backstops: Grid(),
    trails: [Grid(); 2],
    pairing: Pairing(plan.barrel_count),
  }

  indifferent = game.pairing.indifferent()
  game.pairing.reset(_ => indifferent)
  var order = List.filled_by(plan.barrel_count, barrel => barrel), spots = [u8(0); 16]
  order.sort_by(barrel => ((players >> barrel) & 1 == 0, start.tilt(barrel)))
  for lane, barrel in order {
    (trail, tilt) = (prospects.trails[barrel], start.tilt(barrel))
    var costs = prospects.costs[barrel]
    if lane < game.count {
      spots[lane] = start.spots[barrel]
      game.lying |= u16(tilt) << lane
      game.trails[tilt] = game.trails[tilt].union(trail)
    } else {
      costs = by_mark(k => if costs[k] == far { far } else { 0 })
      game.backstops = game.backstops.union(trail)
      if prospects.is_fixed(plan, barrel) { game.floor = game.floor.without(trail) }
    }

    if not game.pairing.replace(lane, costs) { panic("the prospects have no pairing") }
  }

  game.add(spots, start.keeper, game.pairing.total)
  game
}

inline fn Subgame.expand(edit self, chart: Chart, state: u64) {
  plan = chart.plan
  var placement = Placement { spots: [0; 16], lying: @lying, keeper: u8(state >> 56) }
  for barrel in 0..@count {
    placement.spots[barrel] = u8.wrap(state >> (8 * barrel))
    _ = @pairing.replace(barrel, @pairing.indifferent())
  }

  for barrel in 0..@count {
    if not @pairing.replace(barrel, chart.distances.costs_in(placement, barrel)) { return }
  }

  if chart.pairs.has_hopeless_pair(plan, chart.areas, placement, @count) { return }
  @pairing.find_rests(edit @rests)
  scene = Scene.with_some(plan, @floor, placement, @count)
  scene.each_push(plan, placement, (barrel, push) => {
    var to = push.from
    while to != push.to {
      to = ahead(to, push.way)
      if to != push.to and not @backstops.has(ahead(to, push.way)) { continue }
      if push.tilt == 1 and not chart.distances.stops[push.way].has(to) { continue }
      if not @trails[push.tilt].has(to) { continue }
      costs = chart.distances.costs(push.tilt, plan.spot(to), placement.spots[barrel])
      distance = least_sum(costs, @rests[barrel])
      if distance >= far { continue }

      var spots = placement.spots
      spots[barrel] = plan.spot(to)
      @add(spots, plan.spot(scene.keeper_after(Push { ..push, to })), distance)
    }
  })
}

inline fn Subgame.add(edit self, take spots: [Spot; 16], keeper: Spot, distance: Int) {
  upright_count = @count - @lying.count_ones()
  spots[..upright_count].sort()
  spots[upright_count..@count].sort()
  state = spots.load_le64(0) | (u64(keeper) << 56)
  if @seen.has(state) { return }
  @seen.add(state)
  while @waiting.size <= distance { @waiting.push([]) }
  @waiting[distance].push(state)
}
