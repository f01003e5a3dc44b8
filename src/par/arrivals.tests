import random
import /src/board { Board }
import /src/helpers { level_of }
import /src/model
import /src/rules { Position }
import /src/walking

test "each square is approached by the arrival that gets there in the fewest moves" (seed: u64) {
  level = level_of(model.solvable_level(seed, 6, 6, 4))
  board = Board<1>(level.cellar)
  reach = board.reach(board.state(level.start))
  points = board.points(reach).keys()
  var rng = random.new(seed), walker = Walker(board.layout)

  // One walker is used again, as in a search.
  for count in [4, 1, 2] {
    arrivals = List
      .filled_by(count, _ => {
        keeper = board.layout.square(points[rng.below(points.size)])
        Arrival { state: 0, keeper: u32(keeper), moves: u32(rng.below(12)), before: 0 }
      })
      .sorted_by(arrival => arrival.moves)

    walker.spread(arrivals, reach)
    for point in points {
      totals = arrivals.map(arrival => {
        position = Position { ..level.start, keeper: board.layout.point(arrival.keeper) }
        walk = walking.shortest_walk(level.cellar, position, point) else panic("it's out of reach")
        arrival.moves + walk.size
      })

      approach = walker.approach(board.layout.square(point))
      expect totals.min() == Int(approach.moves) and totals[approach.arrival] == approach.moves
    }
  }
}
