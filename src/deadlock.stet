// Proves that a few neighboring barrels can never be cleared, whatever the others do.
//
// The proof tries every line of play in an easier game, which has only those barrels, and in which:
// - a lying barrel may stop anywhere along its roll, since a barrel that was left out could stop it
// - a barrel is cleared, and vanishes, once it rests on a live square away from where they started.
//
// Any solution of the real level would win that game too, by ignoring the other barrels' pushes. So
// if that game can't be won, nor can any position that contains the arrangement.
import ./board { Barrels, Board, Push, State }
import ./squares { Squares }

// An arrangement that's hopeless if the keeper is anywhere in the area. Only a proof can make one.
pub type Pattern<n> { pub readonly barrels: Barrels<n>, pub readonly keeper_area: Squares<n> }

pub inline fn Pattern.matches<n>(self, state: State<n>) -> Bool {
  state.barrels.upright.has_all(@barrels.upright)
    and state.barrels.lying.has_all(@barrels.lying)
    and @keeper_area.has(state.keeper)
}

pub type Prover<n> {
  pub readonly board: Board<n>,
  live: Squares<n>,

  // How many states all of its proofs have visited.
  pub readonly effort: Int,

  // Scratch space for one game. `seen` has where the keeper has been with each arrangement.
  seen: Map<Barrels<n>, Squares<n>>,
  expanded: List<Barrels<n>> = [],
  pending: Deque<Turn> = Deque(),
}

// A push from one of the expanded arrangements. With no `to`, the barrel is cleared.
type Turn { before: u32, from: u16, to: u16? }

// `live` has to include every square from which a barrel could get to a mark.
pub fn Prover.new<n>(board: Board<n>, live: Squares<n>) -> Prover<n> {
  Prover { board, live, effort: 0, seen: Map<Barrels<n>, Squares<n>>() }
}

// If the suspect's barrels can never be cleared, returns a pattern of those that the proof needs.
pub fn Prover.find_pattern<n>(edit self, suspect: State<n>) -> Pattern<n>? {
  // A pattern is exactly a start from which the easier game was tried and lost.
  claim if result is some(pattern) {
    Prover<n>.can_clear(start: State { ..suspect, barrels: pattern.barrels }) returned false
  }

  claim if result is some(pattern) {
    pattern.keeper_area == @board.reach(State { ..suspect, barrels: pattern.barrels })
  }

  zone = @board.around(suspect.barrels.all())
  if @can_clear(zone, suspect) { return none }

  var core = suspect
  suspect.barrels.all().each(square => {
    fewer = State { ..core, barrels: core.barrels.without(square) }
    if not @can_clear(zone, fewer) { core = fewer }
  })

  Pattern { barrels: core.barrels, keeper_area: @board.reach(core) }
}

// Returns whether the easier game can be won, with every barrel on a mark or out of the zone.
fn Prover.can_clear<n>(edit self, zone: Squares<n>, start: State<n>) -> Bool {
  @seen.clear()
  @expanded.clear()
  @pending.clear()
  var state = start
  loop {
    @effort += 1
    if @board.marks.has_all(state.barrels.all()) { return true }
    edit visited = @seen.get_or_insert(state.barrels, Squares<n>())
    if not visited.has(state.keeper) {
      reach = @board.reach(state)
      visited = visited.union(reach)
      @expand(zone, state.barrels, reach)
    }

    turn = @pending.pop_front() else return false
    before = @expanded[turn.before]
    state = State { barrels: before.without(turn.from), keeper: turn.from }
    if turn.to is some(to) { state.barrels.add(to, before.kind_at(turn.from)) }
  }
}

inline fn Prover.expand<n>(edit self, zone: Squares<n>, barrels: Barrels<n>, reach: Squares<n>) {
  before = u32(@expanded.size)
  @expanded.push(barrels)
  @board.each_push(barrels, reach, push => {
    var to = push.from
    while to != push.to {
      to += push.step
      if not @live.has(to) { continue }
      if zone.has(to) {
        @pending.push_back(Turn { before, from: u16(push.from), to: u16(to) })
      } else {
        // Most arrangements can be cleared, and trying this first soon shows it.
        @pending.push_front(Turn { before, from: u16(push.from), to: none })
        break
      }
    }
  })
}
