// Runs the search on bitboards that fit a level, and turns what it finds back into points and
// moves.
import ./board { Board, Layout }
import ./deadlock { Pattern }
import ./rules { Cellar, Kind, Move, Point, Position }
import ./search { Search, StateLimit }
import ./walking

pub type Verdict = solved(List<Move>) | hopeless(Reason) | undecided

pub type Reason = stranded(Point, Kind) | deadlocked(Deadlock) | unpairable | exhausted

// Barrels that can never be cleared while the keeper is in this area.
pub data Deadlock { barrels: Map<Point, Kind>, keeper_area: Set<Point> }

pub data Analysis { verdict: Verdict, state_count: Int }

// The cellar has to be a Level's, and the position one that can come up in that level.
pub fn analyze(cellar: Cellar, start: Position, limit: StateLimit) -> Analysis {
  claim if result.verdict is :solved(moves) { rules.is_solution(cellar, start, moves) }

  analysis = match Layout(cellar).size.ceil_div(64) {
    1 => analyze_on(Board<1>(cellar), cellar, start, limit)
    2 => analyze_on(Board<2>(cellar), cellar, start, limit)
    3..=4 => analyze_on(Board<4>(cellar), cellar, start, limit)
    5..=12 => analyze_on(Board<12>(cellar), cellar, start, limit)
    else => analyze_on(Board<64>(cellar), cellar, start, limit)
  }

  if analysis.verdict is :solved(moves) and not rules.is_solution(cellar, start, moves) {
    panic("the search found a solution that doesn't replay")
  }

  analysis
}

fn analyze_on<n>(board: Board<n>, cellar: Cellar, start: Position, limit: StateLimit) -> Analysis {
  var search = Search.new(board, board.state(start))
  verdict: Verdict = match search.run(limit) {
    :found(id) => {
      path = search.path_to(id)[1..].map(state => board.position(state))
      :solved(walking.moves_through(cellar, start, path))
    }
    :exhausted => :hopeless(reason(search))
    :over_limit => :undecided
  }

  Analysis { verdict, state_count: search.state_count() }
}

fn reason<n>(search: Search<n>) -> Reason {
  obstacle = search.obstacle else return :exhausted
  match obstacle {
    :stranded(square, kind) => :stranded(search.board.layout.point(square), kind)
    :deadlocked(number) => :deadlocked(deadlock_of(search.board, search.book.patterns[number]))
    :unpairable => :unpairable
  }
}

fn deadlock_of<n>(board: Board<n>, pattern: Pattern<n>) -> Deadlock {
  Deadlock {
    barrels: board.barrel_points(pattern.barrels),
    keeper_area: board.points(pattern.keeper_area),
  }
}
