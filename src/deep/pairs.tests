import random
import /src/helpers { level_of, plan_of }

// The most that some games can cost together, if no barrel is in two. It tries every choice.
fn costliest(barrels: [Int], costs: [List<Int>]) -> Int {
  first = barrels.first() else return 0
  var most = costliest(barrels[1..], costs)
  for partner in barrels[1..] {
    others = barrels[1..].filter(barrel => barrel != partner)
    most = max(most, costs[first][partner] + costliest(others, costs))
  }

  most
}

test "no barrel counts in two pairs, however many it clashes with" (seed: u64) {
  level = level_of("#########\n#@******#\n#########")
  plan = plan_of(level.cellar)
  (areas, placement) = (Areas(plan), Placement.of(plan, level.start))

  // Alone, the barrels cost nothing.
  var rng = random.new(seed), free = Pairing(6)
  free.reset(_ => [0; 16])
  most = each(3, max_game_cost)
  made_up = Pairs {
    prices: [0; 16],
    costs: List.filled_by(4 * areas.spots.size, _ => u16(rng.below(most + 1))),
    clashes: List.filled(2 * plan.points.size, [true; 512]),
  }

  pieces = placement.spots[..6].map(spot => piece(spot, 0))
  costs = pieces.map(a => pieces.map(b => if a == b {
    0
  } else {
    Int(made_up.costs[game(areas, a, b, plan.cell(placement.keeper))])
  }))

  bound = made_up.bound(plan, areas, placement, free) else panic("no game is hopeless")
  expect bound <= costliest([0, 1, 2, 3, 4, 5], costs)
  expect costs.all(row => row.all(cost => cost <= bound))
}
