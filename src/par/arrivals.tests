import random
import /src/board { Board }
import /src/helpers { level_of }
import /src/model
import /src/rules { Position }
import /src/walking

test "each square is approached by the arrival that gets there in the fewest moves" (seed: u64) {
  level = level_of(model.solvable_level(seed, 6, 6, 4))
  board = Board<1>(level.cellar)
  reach = board.reach(board.state(level.start))
  points = board.points(reach).keys()
  var rng = random.new(seed), walker = Walker(board.layout)

  // One walker is used again, as in a search.
  for count in [4, 1, 2] {
    arrivals = List
      .filled_by(count, _ => {
        keeper = board.layout.square(points[rng.below(points.size)])
        Arrival { state: 0, keeper: u32(keeper), moves: u32(rng.below(12)), before: 0 }
      })
      .sorted_by(arrival => arrival.moves)

    walker.spread(arrivals, reach)
    for point in points {
      totals = arrivals.map(arrival => {
        position = Position { ..level.start, keeper: board.layout.point(arrival.keeper) }
        walk = walking.shortest_walk(level.cellar, position, point) else panic("it's out of reach")
        arrival.moves + walk.size
      })

      approach = walker.approach(board.layout.square(point))
      expect totals.min() == Int(approach.moves) and totals[approach.arrival] == approach.moves
    }
  }
}

// Returns the states on the way back from each arrival of the last layer.
fn trails(layers: [List<Arrival>]) -> List<List<StateId>> {
  List.filled_by(layers[layers.size - 1].size, last => {
    var trail = List<StateId>(), at = last
    for layer in reverse layers {
      trail.push(layer[at].state)
      at = layer[at].before
    }

    trail
  })
}

test "dropping dead ends keeps every trail, and nothing else" (seed: u64) {
  var rng = random.new(seed)
  var whole: List<List<Arrival>> = [[Arrival { state: 0, keeper: 0, moves: 0, before: 0 }]]
  var trimmed = copy whole
  for pushes in 1..8 {
    layer = List.filled_by(1 + rng.below(6), i => {
      before = u32(rng.below(whole[pushes - 1].size))
      Arrival { state: u32(10 * pushes + i), keeper: 0, moves: 0, before }
    })

    whole.push(layer)
    trimmed.push(layer)
    drop_dead_ends(edit trimmed)
    expect trails(trimmed) == trails(whole)
    expect trimmed.sum(kept => kept.size) == Set.of(trails(whole).flat_map(trail => trail)).size
  }
}

test "the peak counts every arrival, and the scratch of dropping or else of sorting" {
  arrival = Arrival { state: 0, keeper: 0, moves: 0, before: 0 }
  layers: List<List<Arrival>> = [[arrival], List.filled(100, arrival)]
  expect peak_bytes(layers, 10) == 16 * 111 + 21 * 100
  expect peak_bytes(layers, 1000) == 16 * 1101 + 16 * 1000
}
