// The pushes that the keeper can walk to and make.
import ./proofs/routes
import ./rules { Cellar, Direction, Move, Point, Position }
import ./walking

// The barrel comes to rest on `to`. The moves are a walk, and then the push itself.
pub data Push { from: Point, direction: Direction, to: Point, moves: List<Move> }

// They're in order of the barrel's row, then its column, and then left, up, right and down.
pub fn list(cellar: Cellar, position: Position) -> List<Push> {
  claim every push in result { push.is_legal(cellar, position) }

  // No push is left out, and none is listed twice.
  claim every from: Point {
    every direction: Direction {
      if is_possible(cellar, position, from, direction) { has_push(result, from, direction) }
    }
  }

  claim are_distinct(result)

  var pushes = List<Push>()
  barrels = position.barrels.keys().sorted_by(point => (point.row, point.column))
  for done, from in barrels {
    invariant are_distinct(pushes)
    invariant every push in pushes {
      push.is_legal(cellar, position) and barrels[..done].has(push.from)
    }

    invariant every earlier in barrels[..done] {
      every direction: Direction {
        if is_possible(cellar, position, earlier, direction) {
          has_push(pushes, earlier, direction)
        }
      }
    }

    pushes.append(list_for(cellar, position, from))
  }

  pushes
}

fn list_for(cellar: Cellar, position: Position, from: Point) -> List<Push> {
  claim are_distinct(result)
  claim every push in result { push.is_legal(cellar, position) and push.from == from }
  claim every direction: Direction {
    if is_possible(cellar, position, from, direction) { has_push(result, from, direction) }
  }

  var pushes = List<Push>()
  for direction in Direction.all {
    if find(cellar, position, from, direction) is some(push) { pushes.push(push) }
  }

  pushes
}

// Returns none if the keeper can't make that push.
pub fn find(cellar: Cellar, position: Position, from: Point, direction: Direction) -> Push? {
  claim if is_possible(cellar, position, from, direction) { result is not none }
  claim if result is some(push) {
    push.from == from and push.direction == direction and push.is_legal(cellar, position)
  }

  to = try position.landing(cellar, from, try position.barrels.get(from), direction)
  var moves = try walking.shortest_walk(cellar, position, from.previous(direction))
  moves.push(Move { direction, is_push: true })
  Push { from, direction, to, moves }
}

// The position has to be the one that the push was found in.
pub fn Push.made_in(self, cellar: Cellar, position: Position) -> Position {
  var next = copy position
  for move in @moves {
    next.play(cellar, move) catch _ { panic("a listed push has an illegal move") }
  }

  next
}

// There's a barrel with free floor beyond it, and some walk takes the keeper behind it.
spec fn is_possible(cellar: Cellar, position: Position, from: Point, direction: Direction) -> Bool {
  position.is_free(cellar, position.keeper)
    and position.barrels.has(from)
    and any beyond: Point {
      routes.is_step(from, direction, beyond) and position.is_free(cellar, beyond)
    }
    and any walk: [Move] { ends_behind(cellar, position, walk, from, direction) }
}

// The moves walk behind a barrel and push it, and the referee says that it lands on `to`.
spec fn Push.is_legal(self, cellar: Cellar, position: Position) -> Bool {
  @moves.last() == Move { direction: @direction, is_push: true }
    and ends_behind(cellar, position, @moves[..@moves.size - 1], @from, @direction)
    and position.barrels.get(@from) is some(kind)
    and position.landing(cellar, @from, kind, @direction) == @to
}

spec fn ends_behind(
  cellar: Cellar,
  position: Position,
  walk: [Move],
  barrel: Point,
  direction: Direction,
) -> Bool {
  any stand: Point {
    routes.is_step(stand, direction, barrel) and routes.is_walk(cellar, position, walk, stand)
  }
}

spec fn has_push(pushes: [Push], from: Point, direction: Direction) -> Bool {
  any push in pushes { push.from == from and push.direction == direction }
}

spec fn are_distinct(pushes: [Push]) -> Bool {
  every j in 0..pushes.size {
    every i in 0..j {
      pushes[i].from != pushes[j].from or pushes[i].direction != pushes[j].direction
    }
  }
}
