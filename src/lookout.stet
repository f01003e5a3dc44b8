// Spots the positions of a level that are lost at a glance, which takes no search.
//
// All that it learns is true of the level itself. So one lookout can serve the plain search and
// the deep one, in any order, or serve no search at all.
import ./analysis { Deadlock, Reason }
import ./board { Board, State }
import ./bound { Bound }
import ./pattern_book { PatternBook }
import ./rules { Kind, Point }
import ./sightings { Sightings }

// Why a state is hopeless. A pattern has its number in the book.
pub type Obstacle = stranded(square: Int, kind: Kind) | deadlocked(pattern: Int) | unpairable

pub type Lookout<n> {
  pub readonly board: Board<n>,
  pub bound: Bound<n>,
  pub book: PatternBook<n>,

  // The searches record their own pushes here.
  pub sightings: Sightings = Sightings(),
}

pub fn Lookout.new<n>(board: Board<n>) -> Lookout<n> {
  bound = Bound.new(board)
  book = PatternBook.new(board, bound.live)
  Lookout { board, bound, book }
}

// Looks at every barrel.
pub fn Lookout.obstacle_in<n>(edit self, state: State<n>) -> Obstacle? {
  stranded = state.barrels.all().without(@bound.live)
  if not stranded.is_empty() {
    return :stranded(stranded.lowest(), state.barrels.kind_at(stranded.lowest()))
  }

  var pattern: Int? = none
  state.barrels.all().each(square => { pattern = pattern else @book.learn(state, square) })
  if pattern is some(number) { return :deadlocked(number) }
  if @bound.measure(state.barrels) is none { return :unpairable }
  none
}

// Looks only for what a push to the square may have brought about.
pub fn Lookout.obstacle_after<n>(edit self, state: State<n>, square: Int) -> Obstacle? {
  if not @bound.live.has(square) { return :stranded(square, state.barrels.kind_at(square)) }
  if @pattern_after(state, square) is some(pattern) { return :deadlocked(pattern) }
  if @bound.measure(state.barrels) is none { return :unpairable }
  none
}

// Returns the number of a pattern that a push to the square has run into, which may be a new one.
pub fn Lookout.pattern_after<n>(edit self, state: State<n>, square: Int) -> Int? {
  if not @bound.live.has(square) { return none }
  @book.find(state, square) else @book.learn(state, square)
}

pub fn Lookout.dead_squares<n>(self) -> Set<Point> {
  @board.points(@board.floor.without(@bound.live))
}

pub fn Lookout.reason_for<n>(self, obstacle: Obstacle) -> Reason {
  match obstacle {
    :stranded(square, kind) => :stranded(@board.layout.point(square), kind)
    :deadlocked(pattern) => :deadlocked(@deadlock(pattern))
    :unpairable => :unpairable
  }
}

// Returns the pattern that has this number, in points.
pub fn Lookout.deadlock<n>(self, number: Int) -> Deadlock {
  pattern = @book.patterns[number]
  Deadlock {
    barrels: @board.barrel_points(pattern.barrels),
    keeper_area: @board.points(pattern.keeper_area),
  }
}
