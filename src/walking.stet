// Fills in the keeper's steps, which the search leaves out.
import ./rules { Cellar, Direction, Move, Point, Position }

// Returns moves that put the barrels where they are in each of the positions in turn. Each has to
// be one push after the last, and where its keeper stands is ignored.
pub fn moves_through(cellar: Cellar, start: Position, path: [Position]) -> List<Move> {
  var position = copy start, moves = List<Move>()
  for next in path {
    from = barrel_only_in(position, next)
    direction = direction_of(from, barrel_only_in(next, position))
    walk = shortest_walk(cellar, position, from.previous(direction))
      else panic("the keeper can't get to the barrel")
    moves.append(walk)
    moves.push(Move { direction, is_push: true })
    position = Position { keeper: from, barrels: next.barrels }
  }

  moves
}

fn barrel_only_in(position: Position, other: Position) -> Point {
  for point, _ in position.barrels {
    if not other.barrels.has(point) { return point }
  }

  panic("no barrel moved")
}

fn direction_of(from: Point, to: Point) -> Direction {
  if to.row == from.row {
    if to.column < from.column { :left } else { :right }
  } else {
    if to.row < from.row { :up } else { :down }
  }
}

// Returns none if the keeper can't get there.
pub fn shortest_walk(cellar: Cellar, position: Position, target: Point) -> List<Move>? {
  if not position.is_free(cellar, target) { return none }

  // Searching back from the target leaves each square with the way to go from it.
  var signposts = Map<Point, Direction>(), pending = Deque<Point>(), point = target
  while point != position.keeper {
    for direction in Direction.all {
      from = point.previous(direction)
      if position.is_free(cellar, from) and not signposts.has(from) {
        signposts[from] = direction
        pending.push_back(from)
      }
    }

    point = try pending.pop_front()
  }

  var moves = List<Move>()
  while point != target {
    direction = signposts.get(point) else panic("a signpost is missing")
    moves.push(Move { direction, is_push: false })
    point = point.next(direction)
  }

  moves
}
