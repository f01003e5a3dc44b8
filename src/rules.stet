// The rules of the puzzle, one move at a time. This is the referee: it's written for clarity, and
// shares no logic with the search whose answers it checks.

// Rows and columns count from 0, at the top left of a level's drawing.
pub data Point { row: Int, column: Int }

pub table Direction | rows: Int | columns: Int {
  left              | 0         | -1
  up                | -1        | 0
  right             | 0         | 1
  down              | 1         | 0
}

pub type Kind = upright | lying

// The parts of a level that never move. The marks are the squares where the barrels belong.
pub data Cellar { walls: Set<Point>, floor: Set<Point>, marks: Set<Point> }

pub data Position { keeper: Point, barrels: Map<Point, Kind> }

pub data Move { direction: Direction, is_push: Bool }

pub fn push_count(moves: [Move]) -> Int { moves.count(move => move.is_push) }

pub table Illegal | message: Str {
  into_wall       | "the keeper would walk into a wall"
  into_barrel     | "a barrel is in the way, and a push is written as a capital"
  nothing_to_push | "there's no barrel to push"
  barrel_blocked  | "the barrel has no room to move"
}

pub fn Point.next(self, direction: Direction) -> Point {
  Point { row: @row + direction.rows, column: @column + direction.columns }
}

pub fn Point.previous(self, direction: Direction) -> Point {
  claim result.next(direction) == self

  Point { row: @row - direction.rows, column: @column - direction.columns }
}

pub fn Position.is_free(self, cellar: Cellar, point: Point) -> Bool {
  cellar.floor.has(point) and not @barrels.has(point)
}

pub fn Position.is_solved(self, cellar: Cellar) -> Bool {
  claim result == every point, _ in @barrels { cellar.marks.has(point) }

  @barrels.all((point, _) => cellar.marks.has(point))
}

// Returns where a barrel comes to rest if it's pushed, or none if it can't move.
pub fn Position.landing(
  self,
  cellar: Cellar,
  from: Point,
  kind: Kind,
  direction: Direction,
) -> Point? {
  claim (result is not none) == @is_free(cellar, from.next(direction))
  claim if result is some(to) { @is_free(cellar, to) and is_ahead(from, direction, to) }

  // An upright barrel moves one square, and a lying one goes on until something stops it.
  claim if result is some(to) and kind is :upright { to == from.next(direction) }
  claim if result is some(to) and kind is :lying { not @is_free(cellar, to.next(direction)) }

  // No barrel passes through a wall or another barrel.
  claim if result is some(to) { @is_clear_between(cellar, from, direction, to) }

  var to = from.next(direction)
  if not @is_free(cellar, to) { return none }
  while kind is :lying and @is_free(cellar, to.next(direction)) {
    // The barrel is on free floor, further along its line.
    invariant @is_free(cellar, to) and is_ahead(from, direction, to)

    // The barrel has crossed only free floor so far.
    invariant @is_clear_between(cellar, from, direction, to)

    to = to.next(direction)
  }

  to
}

pub fn Position.play(edit self, cellar: Cellar, move: Move) {
  claim succeeds == (old self).allows(cellar, move)
  claim if fails { self == old self }
  claim if succeeds { (old self).leads_to(cellar, move, self) }

  // Nothing ends up inside a wall or a barrel.
  claim every point, _ in @barrels { cellar.floor.has(point) or (old @barrels).has(point) }
  claim if succeeds { cellar.floor.has(@keeper) and not @barrels.has(@keeper) }

  ahead = @keeper.next(move.direction)
  if not cellar.floor.has(ahead) { fail Illegal.into_wall }
  if move.is_push {
    kind = @barrels.get(ahead) else fail Illegal.nothing_to_push
    to = @landing(cellar, ahead, kind, move.direction) else fail Illegal.barrel_blocked
    _ = @barrels.swap_remove(ahead)
    @barrels[to] = kind
  } else if @barrels.has(ahead) {
    fail Illegal.into_barrel
  }

  @keeper = ahead
}

// Returns whether the moves are all legal, and leave every barrel on a mark.
pub fn is_solution(cellar: Cellar, start: Position, moves: [Move]) -> Bool {
  claim result == (after_moves(cellar, start, moves) is some(end) and end.is_solved(cellar))

  var position = copy start
  for at, move in moves {
    invariant identical(after_moves(cellar, start, moves[..at]), position)

    position = after_move(cellar, position, move) else {
      prove every end in at + 1..=moves.size { after_moves(cellar, start, moves[..end]) is none }
      return false
    }
  }

  position.is_solved(cellar)
}

// Returns none if the move is illegal.
fn after_move(cellar: Cellar, take position: Position, move: Move) -> Position? {
  claim (result is not none) == (old position).allows(cellar, move)
  claim if result is some(next) { (old position).leads_to(cellar, move, next) }

  position.play(cellar, move) catch _ { return none }
  position
}

// Where the moves lead, or none if any of them is illegal.
spec fn after_moves(cellar: Cellar, start: Position, moves: [Move]) -> Position? {
  last = moves.last() else return start
  after_move(cellar, try after_moves(cellar, start, moves[..moves.size - 1]), last)
}

// A step needs free floor ahead, and a push needs a barrel with free floor beyond it.
spec fn Position.allows(self, cellar: Cellar, move: Move) -> Bool {
  ahead = @keeper.next(move.direction)
  if not move.is_push { return @is_free(cellar, ahead) }
  cellar.floor.has(ahead) and @barrels.has(ahead) and @is_free(cellar, ahead.next(move.direction))
}

// The keeper takes one step. A push moves the barrel that's ahead to where it lands, and leaves the
// others alone. No barrel is lost or gained.
spec fn Position.leads_to(self, cellar: Cellar, move: Move, next: Position) -> Bool {
  ahead = @keeper.next(move.direction)
  if not move.is_push { return next.keeper == ahead and next.barrels == @barrels }
  next.keeper == ahead
    and @barrels.get(ahead) is some(pushed)
    and @landing(cellar, ahead, pushed, move.direction) is some(to)
    and next.barrels.get(to) == pushed
    and next.barrels.size == @barrels.size
    and every point, kind in @barrels { point == ahead or next.barrels.get(point) == kind }
}

spec fn is_ahead(from: Point, direction: Direction, to: Point) -> Bool {
  match direction {
    :left => to.row == from.row and to.column < from.column
    :up => to.column == from.column and to.row < from.row
    :right => to.row == from.row and to.column > from.column
    :down => to.column == from.column and to.row > from.row
  }
}

spec fn Position.is_clear_between(
  self,
  cellar: Cellar,
  from: Point,
  direction: Direction,
  to: Point,
) -> Bool {
  every point: Point {
    if is_ahead(from, direction, point) and is_ahead(point, direction, to) {
      @is_free(cellar, point)
    }
  }
}
