// Runs the searches that suit a level, and turns what they find back into points and moves.
import ./board { Board, Layout, State }
import ./deadlock { Pattern }
import ./deep/deep_search { DeepSearch }
import ./deep/placement { Placement }
import ./deep/plan { Plan }
import ./deep/scout
import ./rules { Cellar, Kind, Move, Point, Position }
import ./search { Search, Sighting, StateLimit }
import ./walking

// How much memory the states may take, if their number isn't limited.
const default_bytes = 1_000_000_000

pub type Verdict = solved(List<Move>) | hopeless(Reason) | undecided

pub type Reason = stranded(Point, Kind) | deadlocked(Deadlock) | unpairable | exhausted

// Barrels that can never be cleared while the keeper is in this area.
pub data Deadlock { barrels: Map<Point, Kind>, keeper_area: Set<Point> }

// A deadlock that play can run into, with moves that do so and the position that they lead to.
pub data Trap { deadlock: Deadlock, times_met: Int, way_in: List<Move>, position: Position }

pub data Limits {
  // The most states to store, and the most traps to describe.
  states: StateLimit?,
  traps: Size = 0,

  // A level that the plain search hasn't settled at this many states goes to the deep one, if it
  // fits. They take about as long as the deep search does to set up.
  handover: StateLimit = 4000,
}

pub data Analysis {
  verdict: Verdict,
  state_count: Int,
  dead_squares: Set<Point>,

  // How many traps the search met, and those of them that it met after the fewest pushes.
  trap_count: Int,
  traps: List<Trap>,
}

// The cellar has to be a Level's, and the position one that can come up in that level.
pub fn analyze(cellar: Cellar, start: Position, limits: Limits) -> Analysis {
  claim if result.verdict is :solved(moves) { rules.is_solution(cellar, start, moves) }

  analysis = match Layout(cellar).size.ceil_div(64) {
    1 => analyze_on(Board<1>(cellar), cellar, start, limits)
    2 => analyze_on(Board<2>(cellar), cellar, start, limits)
    3..=4 => analyze_on(Board<4>(cellar), cellar, start, limits)
    5..=12 => analyze_on(Board<12>(cellar), cellar, start, limits)
    else => analyze_on(Board<64>(cellar), cellar, start, limits)
  }

  if analysis.verdict is :solved(moves) and not rules.is_solution(cellar, start, moves) {
    panic("the search found a solution that doesn't replay")
  }

  analysis
}

fn analyze_on<n>(board: Board<n>, cellar: Cellar, start: Position, limits: Limits) -> Analysis {
  var search = Search.new(board, board.state(start))
  limit = limits.states else search.states_fitting(default_bytes)
  deep_plan: Plan? = if limit > limits.handover { Plan.of(cellar) } else { none }
  verdict: Verdict = match search.run(if deep_plan is none { limit } else { limits.handover }) {
    :found(id) =>
      :solved(walking.moves_through(cellar, start, positions_after(board, search.path_to(id))))
    :exhausted => :hopeless(reason(search))
    :over_limit => :undecided
  }

  var analysis = Analysis {
    verdict,
    state_count: search.state_count(),
    dead_squares: board.points(board.floor.without(search.bound.live)),
    trap_count: 0,
    traps: [],
  }

  var tallies =
    search.sightings.map(sighting => Tally { count: sighting.count, pushes: sighting.pushes })
  if analysis.verdict is :undecided and deep_plan is some(plan) {
    if DeepSearch.of(plan, Placement.of(plan, start), limit) is some(deep) {
      search_deeply(edit analysis, edit tallies, edit search, deep, cellar, start)
    } else {
      analysis.verdict = :hopeless(:exhausted)
    }
  }

  var numbers = List.filled_by(tallies.size, number => number)
  numbers.sort_by(number => (tallies[number].pushes, -tallies[number].count))
  analysis.trap_count = tallies.size
  analysis.traps = numbers.first_items(limits.traps)
    .map(number => describe_trap(search, cellar, start, number, tallies[number]))
  analysis
}

// How often the searches ran into a pattern, and the fewest pushes before one did. If the deep
// search was the sooner, this has its way in.
type Tally { count: Int, pushes: Int, deep_path: List<Position>? = none }

fn search_deeply<n>(
  edit analysis: Analysis,
  edit tallies: List<Tally>,
  edit search: Search<n>,
  take deep: DeepSearch,
  cellar: Cellar,
  start: Position,
) {
  (ending, sightings) = scout.explore(edit deep, edit search)
  analysis.state_count = deep.state_count()
  analysis.verdict = match ending {
    :found(link) => :solved(walking.moves_through(cellar, start, deep.path_to(link)))
    :exhausted => :hopeless(:exhausted)
    :over_limit => :undecided
  }

  tallies.grow_to(sightings.size, Tally { count: 0, pushes: Int.max_value() })
  for number, edit tally in tallies {
    tally.count += sightings[number].count
    if sightings[number].soonest is some(soonest) and soonest.pushes < tally.pushes {
      (tally.pushes, tally.deep_path) = (soonest.pushes, scout.way_in(deep, soonest))
    }
  }
}

fn describe_trap<n>(
  search: Search<n>,
  cellar: Cellar,
  start: Position,
  number: Int,
  tally: Tally,
) -> Trap {
  path = tally.deep_path else way_in(search, search.sightings[number])
  Trap {
    deadlock: deadlock_of(search.board, search.book.patterns[number]),
    times_met: tally.count,
    way_in: walking.moves_through(cellar, start, path),
    position: path[path.size - 1],
  }
}

fn way_in<n>(search: Search<n>, sighting: Sighting) -> List<Position> {
  var path = search.path_to(sighting.before)
  path.push(path[path.size - 1].after(sighting.push))
  positions_after(search.board, path)
}

// Leaves out the path's first state, which is the start.
fn positions_after<n>(board: Board<n>, path: [State<n>]) -> List<Position> {
  path[1..].map(state => board.position(state))
}

fn reason<n>(search: Search<n>) -> Reason {
  obstacle = search.obstacle else return :exhausted
  match obstacle {
    :stranded(square, kind) => :stranded(search.board.layout.point(square), kind)
    :deadlocked(number) => :deadlocked(deadlock_of(search.board, search.book.patterns[number]))
    :unpairable => :unpairable
  }
}

fn deadlock_of<n>(board: Board<n>, pattern: Pattern<n>) -> Deadlock {
  Deadlock {
    barrels: board.barrel_points(pattern.barrels),
    keeper_area: board.points(pattern.keeper_area),
  }
}
