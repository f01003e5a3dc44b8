// Fills in the keeper's steps, which the search leaves out.
import ./proofs/routes
import ./rules { Cellar, Direction, Move, Point, Position }

// Returns moves that put the barrels where they are in each of the positions in turn. Each has to
// be one push after the last, and where its keeper stands is ignored.
pub fn moves_through(cellar: Cellar, start: Position, path: [Position]) -> List<Move> {
  var position = copy start, moves = List<Move>()
  for next in path {
    from = barrel_only_in(position, next)
    direction = direction_of(from, barrel_only_in(next, position))
    walk = shortest_walk(cellar, position, from.previous(direction))
      else panic("the keeper can't get to the barrel")
    moves.append(walk)
    moves.push(Move { direction, is_push: true })
    position = Position { keeper: from, barrels: next.barrels }
  }

  moves
}

fn barrel_only_in(position: Position, other: Position) -> Point {
  for point, _ in position.barrels {
    if not other.barrels.has(point) { return point }
  }

  panic("no barrel moved")
}

fn direction_of(from: Point, to: Point) -> Direction {
  if to.row == from.row {
    if to.column < from.column { :left } else { :right }
  } else {
    if to.row < from.row { :up } else { :down }
  }
}

// Returns none if the keeper can't get there.
pub fn shortest_walk(cellar: Cellar, position: Position, target: Point) -> List<Move>? {
  claim if result is some(walk) { routes.is_walk(cellar, position, walk, target) }
  claim if result is none and position.is_free(cellar, position.keeper) {
    every walk: [Move] { not routes.is_walk(cellar, position, walk, target) }
  }

  if not position.is_free(cellar, target) { return none }

  // Searching back from the target leaves each square with the way to go from it.
  var signposts = Map<Point, Direction>(), pending = Deque<Point>(), point = target
  while point != position.keeper {
    // The square that's being explored has been found already.
    invariant point == target or signposts.has(point)

    // Each square that's been found is waiting its turn, or else has been explored.
    invariant every known: Point {
      if (known == target or signposts.has(known)) and known != point and not pending.has(known) {
        known != position.keeper and routes.is_explored(cellar, position, signposts, known)
      }
    }

    explore(cellar, position, point, edit signposts, edit pending)
    point = pending.pop_front() else {
      prove every walk: [Move] {
        if position.is_free(cellar, position.keeper) {
          not routes.is_walk(cellar, position, walk, target)
        }
      } by {
        routes.stays_outside(cellar, position, signposts, target, walk, target)
      }

      return none
    }
  }

  var moves = List<Move>()
  while point != target {
    invariant routes.is_walk(cellar, position, moves, point)

    direction = signposts.get(point) else panic("a signpost is missing")
    moves.push(Move { direction, is_push: false })
    point = point.next(direction)
  }

  moves
}

// Gives a signpost to each free square next to this one that has none yet, and queues it.
fn explore(
  cellar: Cellar,
  position: Position,
  point: Point,
  edit signposts: Map<Point, Direction>,
  edit pending: Deque<Point>,
) {
  proved require position.is_free(cellar, point)
  proved require routes.are_sound(cellar, position, signposts, pending)
  claim routes.are_sound(cellar, position, signposts, pending)
  claim routes.is_explored(cellar, position, signposts, point)
  claim every known, _ in old signposts { signposts.has(known) }
  claim every known: Point {
    if (old pending).has(known) or (signposts.has(known) and not (old signposts).has(known)) {
      pending.has(known)
    }
  }

  for direction in Direction.all {
    from = point.previous(direction)
    if position.is_free(cellar, from) and not signposts.has(from) {
      signposts[from] = direction
      pending.push_back(from)
    }
  }
}
