// The pushes that the keeper can walk to and make.
import ./rules { Cellar, Direction, Move, Point, Position }
import ./walking

// The barrel comes to rest on `to`. The moves are a walk, and then the push itself.
pub data Push { from: Point, direction: Direction, to: Point, moves: List<Move> }

// They're in order of the barrel's row, then its column, and then left, up, right and down.
pub fn list(cellar: Cellar, position: Position) -> List<Push> {
  var pushes = List<Push>()
  for from in position.barrels.keys().sorted_by(point => (point.row, point.column)) {
    for direction in Direction.all {
      if find(cellar, position, from, direction) is some(push) { pushes.push(push) }
    }
  }

  pushes
}

// Returns none if the keeper can't make that push.
pub fn find(cellar: Cellar, position: Position, from: Point, direction: Direction) -> Push? {
  to = try position.landing(cellar, from, try position.barrels.get(from), direction)
  var moves = try walking.shortest_walk(cellar, position, from.previous(direction))
  moves.push(Move { direction, is_push: true })
  Push { from, direction, to, moves }
}

// The position has to be the one that the push was found in.
pub fn Push.made_in(self, cellar: Cellar, position: Position) -> Position {
  var next = copy position
  for move in @moves {
    next.play(cellar, move) catch _ { panic("a listed push has an illegal move") }
  }

  next
}
