// Runs the searches that suit a level, and turns what they find back into points and moves.
import ./board { AnyBoard, Board, State }
import ./deadlock { Pattern }
import ./deep/deep_search { DeepSearch }
import ./deep/placement { Placement }
import ./deep/plan { Plan }
import ./deep/scout
import ./lookout { Lookout, Obstacle }
import ./rules { Cellar, Kind, Move, Point, Position }
import ./search { Search, StateLimit }
import ./sightings { Sighting, Way }
import ./walking

// How much memory the states may take, if their number isn't limited.
const default_bytes = 1_000_000_000

pub type Verdict = solved(List<Move>) | hopeless(Reason) | undecided

pub type Reason = stranded(Point, Kind) | deadlocked(Deadlock) | unpairable | exhausted

// Barrels that can never be cleared while the keeper is in this area.
pub data Deadlock { barrels: Map<Point, Kind>, keeper_area: Set<Point> }

// A deadlock that play can run into, with moves that do so and the position that they lead to.
pub data Trap { deadlock: Deadlock, times_met: Int, way_in: List<Move>, position: Position }

pub data Limits {
  // The most states to store, and the most traps to describe.
  states: StateLimit?,
  traps: Size = 0,

  // A level that the plain search hasn't settled at this many states goes to the deep one, if it
  // fits. They take about as long as the deep search does to set up.
  handover: StateLimit = 4000,

  // `begin` pauses at this many, which are enough for one search to keep all the cores busy.
  pause: StateLimit = 50_000,
}

pub data Analysis {
  verdict: Verdict,
  dead_squares: Set<Point>,

  // The rest are left as they are if the verdict took no search.
  state_count: Int = 0,

  // How long the plain search took, as `Search.work` counts it.
  work: Int = 0,

  // How many traps the search met, and those of them that it met after the fewest pushes.
  trap_count: Int = 0,
  traps: List<Trap> = [],
}

// The cellar has to be a Level's, and the position one that can come up in that level.
pub fn analyze(cellar: Cellar, start: Position, limits: Limits) -> Analysis {
  claim if result.verdict is :solved(moves) { rules.is_solution(cellar, start, moves) }

  finish(begin(cellar, start, limits), cellar, start)
}

// Finds the first of some positions that's hopeless at a glance, and returns its index and its
// analysis. Each has to be one push after the last.
pub fn first_obvious_loss(cellar: Cellar, line: [Position]) -> (Int, Analysis)? {
  claim if result is some((_, analysis)) { analysis.verdict is :hopeless(_) }

  // This looks at so few states that the largest bitboard can serve for every level.
  board = Board<64>(cellar)
  var state = board.state(line[0]), at = 0
  var lookout = Lookout.new(board)
  var obstacle = lookout.obstacle_in(state)
  while obstacle is none {
    at += 1
    before = replace(edit state, board.state(try line.get(at)))
    landing = state.barrels.all().without(before.barrels.all()).lowest()
    obstacle = lookout.obstacle_after(state, landing)
  }

  verdict = Verdict.hopeless(reason(lookout, obstacle))
  (at, Analysis { verdict, dead_squares: dead_squares(lookout) })
}

// An analysis that's done, or else paused on a bitboard of one of these sizes.
pub type Job =
  | done(Analysis)
  | tiny(Box<Inquiry<1>>)
  | small(Box<Inquiry<2>>)
  | medium(Box<Inquiry<4>>)
  | large(Box<Inquiry<12>>)
  | huge(Box<Inquiry<64>>)

// Does the start of `analyze`, in little time and memory. For most levels, that's all of it.
pub fn begin(cellar: Cellar, start: Position, limits: Limits) -> Job {
  job: Job = match AnyBoard(cellar) {
    :tiny(board) => :tiny(Box.of(Inquiry.new(board, start, limits)))
    :small(board) => :small(Box.of(Inquiry.new(board, start, limits)))
    :medium(board) => :medium(Box.of(Inquiry.new(board, start, limits)))
    :large(board) => :large(Box.of(Inquiry.new(board, start, limits)))
    :huge(board) => :huge(Box.of(Inquiry.new(board, start, limits)))
  }

  proceed(job, cellar, start, limits.pause)
}

pub fn Job.is_decided(self) -> Bool { self is :done(done) and done.verdict is not :undecided }

// Goes on until the job is done, or has more than `pause` states. The cellar and the position have
// to be those that the job began with.
pub fn proceed(take job: Job, cellar: Cellar, start: Position, pause: Int) -> Job {
  match take job {
    :done(done) => :done(done)
    :tiny(inquiry) => resume(inquiry, cellar, start, pause, (take paused) => :tiny(paused))
    :small(inquiry) => resume(inquiry, cellar, start, pause, (take paused) => :small(paused))
    :medium(inquiry) => resume(inquiry, cellar, start, pause, (take paused) => :medium(paused))
    :large(inquiry) => resume(inquiry, cellar, start, pause, (take paused) => :large(paused))
    :huge(inquiry) => resume(inquiry, cellar, start, pause, (take paused) => :huge(paused))
  }
}

// Does all the rest.
pub fn finish(take job: Job, cellar: Cellar, start: Position) -> Analysis {
  claim if result.verdict is :solved(moves) { rules.is_solution(cellar, start, moves) }
  claim if job.is_decided() { result.verdict is not :undecided }

  :done(analysis) =
    proceed(job, cellar, start, Int.max_value()) else panic("the search paused again")

  if analysis.verdict is :solved(moves) and not rules.is_solution(cellar, start, moves) {
    panic("the search found a solution that doesn't replay")
  }

  analysis
}

// The plain search goes first. If the deep one takes over, it goes on with the same lookout.
pub type Inquiry<n> {
  plain: Search<n>,
  deep: DeepSearch? = none,
  limit: StateLimit,
  traps: Size,

  // This is none once the deep search has had its chance to take over.
  handover: StateLimit?,
}

fn Inquiry.new<n>(board: Board<n>, start: Position, limits: Limits) -> Inquiry<n> {
  plain = Search.new(board, board.state(start))
  limit = limits.states else plain.states_fitting(default_bytes)
  Inquiry { plain, limit, traps: limits.traps, handover: limits.handover }
}

fn resume<n>(
  take inquiry: Box<Inquiry<n>>,
  cellar: Cellar,
  start: Position,
  pause: Int,
  as_job: fn(take Box<Inquiry<n>>) -> Job,
) -> Job {
  verdict = inquiry.run(cellar, start, pause) else return as_job(inquiry)
  :done(inquiry.analysis(cellar, start, verdict))
}

// Returns none if it has paused, which it does once it has more than `pause` states, but never
// before the handover.
fn Inquiry.run<n>(edit self, cellar: Cellar, start: Position, pause: Int) -> Verdict? {
  if @handover.take() is some(handover) {
    if @run_search(cellar, start, handover) is some(verdict) { return verdict }
    if Plan.of(cellar) is some(plan) {
      deep =
        DeepSearch.of(plan, Placement.of(plan, start), @limit) else return :hopeless(:exhausted)
      @deep = deep
    }
  }

  @run_search(cellar, start, pause)
}

// Runs the deep search if that has taken over, and otherwise the plain one.
fn Inquiry.run_search<n>(edit self, cellar: Cellar, start: Position, pause: Int) -> Verdict? {
  path = if edit @deep is some(deep) {
    match try scout.explore(edit deep, edit @plain.lookout, pause) {
      :found(link) => deep.path_to(link)
      :exhausted => return :hopeless(:exhausted)
      :over_limit => return :undecided
    }
  } else {
    match try @plain.run_until(pause, @limit) {
      :found(id) => positions_after(@plain.lookout.board, @plain.path_to(id))
      :exhausted => return :hopeless(reason(@plain.lookout, @plain.obstacle))
      :over_limit => return :undecided
    }
  }

  :solved(walking.moves_through(cellar, start, path))
}

fn Inquiry.analysis<n>(self, cellar: Cellar, start: Position, take verdict: Verdict) -> Analysis {
  met = @plain.lookout.sightings.soonest_first()
  Analysis {
    verdict,
    state_count: @deep?.state_count() else @plain.state_count(),
    dead_squares: dead_squares(@plain.lookout),
    work: @plain.work(),
    trap_count: met.size,
    traps: met.first_items(@traps).map(sighting => @trap(cellar, start, sighting)),
  }
}

fn Inquiry.trap<n>(self, cellar: Cellar, start: Position, sighting: Sighting) -> Trap {
  path = @way_in(sighting.way)
  Trap {
    deadlock: deadlock_of(@plain.lookout.board, @plain.lookout.book.patterns[sighting.pattern]),
    times_met: sighting.count,
    way_in: walking.moves_through(cellar, start, path),
    position: path[path.size - 1],
  }
}

// Returns the position after each push from the start, up to and including the way's.
fn Inquiry.way_in<n>(self, way: Way) -> List<Position> {
  match way {
    :plain(before, push) => {
      var path = @plain.path_to(before)
      path.push(path[path.size - 1].after(push))
      positions_after(@plain.lookout.board, path)
    }
    :deep(encounter) => {
      deep = @deep else panic("the deep search met a pattern without being run")
      scout.way_in(deep, encounter)
    }
  }
}

// Leaves out the path's first state, which is the start.
fn positions_after<n>(board: Board<n>, path: [State<n>]) -> List<Position> {
  path[1..].map(state => board.position(state))
}

fn dead_squares<n>(lookout: Lookout<n>) -> Set<Point> {
  lookout.board.points(lookout.board.floor.without(lookout.bound.live))
}

fn reason<n>(lookout: Lookout<n>, found: Obstacle?) -> Reason {
  obstacle = found else return :exhausted
  match obstacle {
    :stranded(square, kind) => :stranded(lookout.board.layout.point(square), kind)
    :deadlocked(number) => :deadlocked(deadlock_of(lookout.board, lookout.book.patterns[number]))
    :unpairable => :unpairable
  }
}

fn deadlock_of<n>(board: Board<n>, pattern: Pattern<n>) -> Deadlock {
  Deadlock {
    barrels: board.barrel_points(pattern.barrels),
    keeper_area: board.points(pattern.keeper_area),
  }
}
