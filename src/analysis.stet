// What the solver finds out about a position, in points and moves.
import ./rules { Kind, Move, Point, Position }

pub type Verdict = solved(List<Move>) | hopeless(Reason) | undecided

// A verdict without its details, which can also sum up several.
pub type Outcome = solved | hopeless | undecided

pub fn Verdict.outcome(self) -> Outcome {
  match self {
    :solved(_) => :solved
    :hopeless(_) => :hopeless
    :undecided => :undecided
  }
}

pub type Reason = stranded(Point, Kind) | deadlocked(Deadlock) | unpairable | exhausted

// Barrels that can never be cleared while the keeper is in this area.
pub data Deadlock { barrels: Map<Point, Kind>, keeper_area: Set<Point> }

// A deadlock that play can run into, with moves that do so and the position that they lead to.
pub data Trap { deadlock: Deadlock, times_met: Int, way_in: List<Move>, position: Position }

pub data Analysis {
  verdict: Verdict,
  dead_squares: Set<Point>,

  // The rest are left as they are if the verdict took no search.
  state_count: Int = 0,

  // How long the plain search took, as the number of states that it could have stored meanwhile.
  time_in_states: Int = 0,

  // How many traps the search met, and those of them that it met after the fewest pushes.
  trap_count: Int = 0,
  traps: List<Trap> = [],
}
