// The searches of one position, on a bitboard of one size.
import ./analysis { Analysis, Verdict }
import ./board { Board }
import ./deep/deep_search { DeepSearch }
import ./deep/placement { Placement }
import ./deep/plan { Plan }
import ./deep/scout
import ./limits { Limits }
import ./memory
import ./rules { Cellar, Position }
import ./search { Search, StateLimit }
import ./traps
import ./walking

// The plain search goes first. If the deep one takes over, it goes on with the same lookout.
pub type Inquiry<n> {
  plain: Search<n>,
  deep: DeepSearch? = none,
  limit: StateLimit,
  traps: Size,

  // This is none once the deep search has had its chance to take over.
  handover: StateLimit?,
}

pub fn Inquiry.new<n>(board: Board<n>, start: Position, limits: Limits) -> Inquiry<n> {
  plain = Search.new(board, board.state(start))
  limit = limits.states else plain.states_fitting(memory.solution_budget)
  Inquiry { plain, limit, traps: limits.traps, handover: limits.tuning.handover }
}

// Returns none if it has paused, which it does once it has more than `pause` states, but never
// before the handover.
pub fn Inquiry.run<n>(edit self, cellar: Cellar, start: Position, pause: Int) -> Verdict? {
  if @handover.take() is some(handover) {
    if @run_search(cellar, start, handover) is some(verdict) { return verdict }
    if Plan.of(cellar) is some(plan) {
      deep =
        DeepSearch.of(plan, Placement.of(plan, start), @limit) else return :hopeless(:exhausted)
      @deep = deep
    }
  }

  @run_search(cellar, start, pause)
}

// Runs the deep search if that has taken over, and otherwise the plain one.
fn Inquiry.run_search<n>(edit self, cellar: Cellar, start: Position, pause: Int) -> Verdict? {
  path = if edit @deep is some(deep) {
    match try scout.explore(edit deep, edit @plain.lookout, pause) {
      :found(link) => deep.path_to(link)
      :exhausted => return :hopeless(:exhausted)
      :over_limit => return :undecided
    }
  } else {
    match try @plain.run_until(pause, @limit) {
      :found(id) => @plain.path_to(id)
      :exhausted => {
        obstacle = @plain.obstacle else return :hopeless(:exhausted)
        return :hopeless(@plain.lookout.reason_for(obstacle))
      }
      :over_limit => return :undecided
    }
  }

  :solved(walking.moves_through(cellar, start, path))
}

pub fn Inquiry.analysis<n>(
  self,
  cellar: Cellar,
  start: Position,
  take verdict: Verdict,
) -> Analysis {
  met = @plain.lookout.sightings.soonest_first()
  Analysis {
    verdict,
    state_count: @deep?.state_count() else @plain.state_count(),
    dead_squares: @plain.lookout.dead_squares(),
    time_in_states: @plain.time_in_states(),
    trap_count: met.size,
    traps: met.first_items(@traps)
      .map(sighting => traps.describe(cellar, start, sighting, @plain, @deep)),
  }
}
