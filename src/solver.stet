// Runs the search on bitboards that fit a level, and turns what it finds back into points and
// moves.
import ./board { Board, Layout, State }
import ./deadlock { Pattern }
import ./rules { Cellar, Kind, Move, Point, Position }
import ./search { Search, StateLimit }
import ./walking

// How much memory the states may take, if their number isn't limited.
const default_bytes = 1_000_000_000

pub type Verdict = solved(List<Move>) | hopeless(Reason) | undecided

pub type Reason = stranded(Point, Kind) | deadlocked(Deadlock) | unpairable | exhausted

// Barrels that can never be cleared while the keeper is in this area.
pub data Deadlock { barrels: Map<Point, Kind>, keeper_area: Set<Point> }

// A deadlock that play can run into, with moves that do so and the position that they lead to.
pub data Trap { deadlock: Deadlock, times_met: Int, way_in: List<Move>, position: Position }

// The most states to store, and the most traps to describe.
pub data Limits { states: StateLimit?, traps: Size = 0 }

pub data Analysis {
  verdict: Verdict,
  state_count: Int,
  dead_squares: Set<Point>,

  // How many traps the search met, and those of them that it met after the fewest pushes.
  trap_count: Int,
  traps: List<Trap>,
}

// The cellar has to be a Level's, and the position one that can come up in that level.
pub fn analyze(cellar: Cellar, start: Position, limits: Limits) -> Analysis {
  claim if result.verdict is :solved(moves) { rules.is_solution(cellar, start, moves) }

  analysis = match Layout(cellar).size.ceil_div(64) {
    1 => analyze_on(Board<1>(cellar), cellar, start, limits)
    2 => analyze_on(Board<2>(cellar), cellar, start, limits)
    3..=4 => analyze_on(Board<4>(cellar), cellar, start, limits)
    5..=12 => analyze_on(Board<12>(cellar), cellar, start, limits)
    else => analyze_on(Board<64>(cellar), cellar, start, limits)
  }

  if analysis.verdict is :solved(moves) and not rules.is_solution(cellar, start, moves) {
    panic("the search found a solution that doesn't replay")
  }

  analysis
}

fn analyze_on<n>(board: Board<n>, cellar: Cellar, start: Position, limits: Limits) -> Analysis {
  var search = Search.new(board, board.state(start))
  verdict: Verdict = match search.run(limits.states else search.states_fitting(default_bytes)) {
    :found(id) => :solved(moves_along(board, cellar, start, search.path_to(id)))
    :exhausted => :hopeless(reason(search))
    :over_limit => :undecided
  }

  Analysis {
    verdict,
    state_count: search.state_count(),
    dead_squares: board.points(board.floor.without(search.bound.live)),
    trap_count: search.sightings.size,
    traps: soonest_traps(search, cellar, start, limits.traps),
  }
}

fn soonest_traps<n>(search: Search<n>, cellar: Cellar, start: Position, count: Size) -> List<Trap> {
  var numbers = List.filled_by(search.sightings.size, number => number)
  numbers.sort_by(number => (search.sightings[number].pushes, -search.sightings[number].count))
  numbers.first_items(count).map(number => {
    sighting = search.sightings[number]
    var path = search.path_to(sighting.before)
    path.push(path[path.size - 1].after(sighting.push))
    Trap {
      deadlock: deadlock_of(search.board, search.book.patterns[number]),
      times_met: sighting.count,
      way_in: moves_along(search.board, cellar, start, path),
      position: search.board.position(path[path.size - 1]),
    }
  })
}

// The path begins with the start's state.
fn moves_along<n>(
  board: Board<n>,
  cellar: Cellar,
  start: Position,
  path: [State<n>],
) -> List<Move> {
  walking.moves_through(cellar, start, path[1..].map(state => board.position(state)))
}

fn reason<n>(search: Search<n>) -> Reason {
  obstacle = search.obstacle else return :exhausted
  match obstacle {
    :stranded(square, kind) => :stranded(search.board.layout.point(square), kind)
    :deadlocked(number) => :deadlocked(deadlock_of(search.board, search.book.patterns[number]))
    :unpairable => :unpairable
  }
}

fn deadlock_of<n>(board: Board<n>, pattern: Pattern<n>) -> Deadlock {
  Deadlock {
    barrels: board.barrel_points(pattern.barrels),
    keeper_area: board.points(pattern.keeper_area),
  }
}
