// The keeper's walks from point to point, and why a search finds them. None of this is compiled.
import /src/rules { Cellar, Direction, Move, Point, Position }

pub spec fn is_step(from: Point, direction: Direction, to: Point) -> Bool {
  to.row == from.row + direction.rows and to.column == from.column + direction.columns
}

// Every move is a step onto free floor, and they take the keeper to `end`.
pub spec fn is_walk(cellar: Cellar, position: Position, moves: [Move], end: Point) -> Bool {
  last = moves.last() else return end == position.keeper
  not last.is_push and position.is_free(cellar, end) and any before: Point {
    is_step(before, last.direction, end)
      and is_walk(cellar, position, moves[..moves.size - 1], before)
  }
}

// Each signpost points from free floor to free floor, and each pending square has one.
pub spec fn are_sound(
  cellar: Cellar,
  position: Position,
  signposts: Map<Point, Direction>,
  pending: Deque<Point>,
) -> Bool {
  every from, direction in signposts {
    position.is_free(cellar, from) and every to: Point {
      if is_step(from, direction, to) { position.is_free(cellar, to) }
    }
  }
    and every point: Point {
      if pending.has(point) { signposts.has(point) }
    }
}

// Each free square next to this one has a signpost.
pub spec fn is_explored(
  cellar: Cellar,
  position: Position,
  signposts: Map<Point, Direction>,
  point: Point,
) -> Bool {
  every from: Point {
    every direction: Direction {
      if is_step(from, direction, point) and position.is_free(cellar, from) { signposts.has(from) }
    }
  }
}

// If the signposts have spread as far as they can without meeting the keeper, no walk gets to them.
pub proof fn stays_outside(
  cellar: Cellar,
  position: Position,
  signposts: Map<Point, Direction>,
  target: Point,
  moves: [Move],
  end: Point,
) {
  require position.keeper != target, not signposts.has(position.keeper)
  require is_explored(cellar, position, signposts, target)
  require every point, _ in signposts { is_explored(cellar, position, signposts, point) }
  claim if position.is_free(cellar, position.keeper) and is_walk(cellar, position, moves, end) {
    position.is_free(cellar, end) and end != target and not signposts.has(end)
  }

  if not moves.is_empty() {
    spec rest = moves[..moves.size - 1]
    prove every before: Point {
      if position.is_free(cellar, position.keeper) and is_walk(cellar, position, rest, before) {
        position.is_free(cellar, before) and before != target and not signposts.has(before)
      }
    } by {
      stays_outside(cellar, position, signposts, target, rest, before)
    }
  }
}
