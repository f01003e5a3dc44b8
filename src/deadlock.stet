// Proves that a few neighboring barrels can never be cleared, whatever the others do.
//
// The proof tries every line of play in an easier game, which has only those barrels, and in which:
// - a lying barrel may stop anywhere along its roll, since a barrel that was left out could stop it
// - a barrel is cleared, and vanishes, once it rests on a live square away from where they started.
//
// Any solution of the real level would win that game too, by ignoring the other barrels' pushes. So
// if that game can't be won, nor can any position that contains the arrangement.
part proofs/deadlock

import ./board { Barrels, Board, State }
import ./proofs/game { can_roll, is_hopeless, is_move }
import ./rules { Kind }
import ./squares { Squares }

// An arrangement that's hopeless if the keeper is anywhere in the area. Only a proof can make one.
pub type Pattern<n> { pub readonly barrels: Barrels<n>, pub readonly keeper_area: Squares<n> }

pub inline fn Pattern.matches<n>(self, state: State<n>) -> Bool {
  claim result == (state.barrels.include(@barrels) and @keeper_area.holds(state.keeper))

  state.barrels.upright.has_all(@barrels.upright)
    and state.barrels.lying.has_all(@barrels.lying)
    and @keeper_area.has(state.keeper)
}

// No moves solve a position that has these barrels and its keeper in this area, whatever else it
// has.
pub spec fn is_deadlock<n>(board: Board<n>, barrels: Barrels<n>, area: Squares<n>) -> Bool {
  opaque

  every real: State<n> {
    if real.barrels.include(barrels) and area.holds(real.keeper) { is_hopeless(board, real) }
  }
}

pub type Prover<n> {
  pub readonly board: Board<n>,
  live: Squares<n>,

  // How many states all of its proofs have visited.
  pub readonly effort: Int,

  // Scratch space for one game. `seen` has where the keeper has been with each arrangement.
  seen: Map<Barrels<n>, Squares<n>>,
  expanded: List<Barrels<n>> = [],
  pending: Deque<Turn> = Deque(),
}
  claim game.is_live(@board, @live)

// A push from one of the expanded arrangements. With no `to`, the barrel is cleared.
type Turn { before: u32, from: u16, to: u16? }

// `live` has to include every square from which a barrel could get to a mark.
pub fn Prover.new<n>(board: Board<n>, live: Squares<n>) -> Prover<n> {
  require has_every_live_square(board, live)

  Prover { board, live, effort: 0, seen: Map<Barrels<n>, Squares<n>>() }
}

pub fn has_every_live_square<n>(board: Board<n>, live: Squares<n>) -> Bool {
  claim result == game.is_live(board, live)

  steps = board.layout.steps()
  for step in steps {
    if not live.has_all(Squares.between(board.floor, live, step).intersection(board.floor)) {
      return false
    }
  }

  live.has_all(board.marks)
}

// If the suspect's barrels can never be cleared, returns a pattern of those that the proof needs.
pub fn Prover.find_pattern<n>(edit self, suspect: State<n>) -> Pattern<n>? {
  require @board.free(suspect.barrels).has(suspect.keeper)
  claim if result is some(pattern) { is_deadlock(@board, pattern.barrels, pattern.keeper_area) }
  claim if result is some(pattern) { pattern.matches(suspect) }
  claim @board == old @board

  // A pattern is exactly a start from which the easier game was tried and lost.
  claim if result is some(pattern) {
    Prover<n>.can_clear(start: State { ..suspect, barrels: pattern.barrels }) returned false
  }

  claim if result is some(pattern) {
    pattern.keeper_area == @board.reach(State { ..suspect, barrels: pattern.barrels })
  }

  zone = @board.around(suspect.barrels.all())
  if @can_clear(zone, suspect) { return none }

  var core = suspect
  suspect.barrels.all().each(square => {
    invariant @board == old @board and stands_for(core, suspect)
    invariant @board.reach(core) returns _ and is_deadlock(@board, core.barrels, @board.reach(core))

    fewer = State { ..core, barrels: core.barrels.without(square) }
    if not @can_clear(zone, fewer) { core = fewer }
  })

  Pattern { barrels: core.barrels, keeper_area: @board.reach(core) }
}

// Returns whether the easier game can be won, with every barrel on a mark or out of the zone.
fn Prover.can_clear<n>(edit self, zone: Squares<n>, start: State<n>) -> Bool {
  claim result
    or (@board.reach(start) returns _ and is_deadlock(@board, start.barrels, @board.reach(start)))
  claim @board == old @board

  @seen.clear()
  @expanded.clear()
  @pending.clear()
  prove every real: State<n> { not is_seen(@seen, real) }
  var state = start
  loop {
    // Nothing that's been seen is won, and each way on from it is seen, queued or this state.
    invariant @board == old @board and has_no_win(@board, @seen) and @has_no_way_out(state)
    invariant (@seen.size == 0 and state == start) or has_seen_all(@board, @seen, start)

    @effort += 1
    if @board.marks.has_all(state.barrels.all()) { return true }
    @visit(zone, state)
    state = @take_turn() else break
  }

  proof all_that_was_seen_is_hopeless(self)
  false
}

// Expands the state, unless the keeper has been here with these barrels.
inline fn Prover.visit<n>(edit self, zone: Squares<n>, state: State<n>) {
  proved require has_no_win(@board, @seen),
    @has_no_way_out(state),
    not game.is_solved(@board, state)
  claim @board == old @board and has_no_win(@board, @seen) and @has_no_way_out(none)
  claim every real: State<n> {
    if is_seen(old @seen, real) { is_seen(@seen, real) }
  }

  claim if (old @seen).size == 0 { has_seen_all(@board, @seen, state) }

  reach = note_visit(edit @seen, @board, state) else return
  @expand(zone, state.barrels, reach)
  prove every before: State<n> {
    every after: State<n> {
      if is_seen(@seen, before) and is_move(@board, before, after) { @accounts_for(after) }
    }
  } by {
    if not is_seen(old @seen, before) {
      follows_a_real_move(
        @board,
        @live,
        @expanded,
        @pending.items(),
        @expanded.size - 1,
        reach,
        before,
        after,
      )
    }
  }
}

// Returns the keeper's reach, or none if the state has been seen.
inline fn note_visit<n>(
  edit seen: Map<Barrels<n>, Squares<n>>,
  board: Board<n>,
  state: State<n>,
) -> Squares<n>? {
  claim if result is some(reach) {
    board.reach(state) returns _ and board.reach(state) == reach
  } else {
    (old seen).size > 0
  }

  claim every real: State<n> {
    if result is none and stands_for(state, real) { is_seen(seen, real) }
  }

  claim every real: State<n> {
    is_seen(seen, real)
      == (is_seen(old seen, real)
        or (result is some(reach)
          and real.barrels.include(state.barrels)
          and reach.holds(real.keeper)))
  }

  edit visited = seen.get_or_insert(state.barrels, Squares<n>())
  if visited.has(state.keeper) { return none }
  reach = board.reach(state)
  visited = visited.union(reach)
  reach
}

// Returns the state that the next turn leads to.
inline fn Prover.take_turn<n>(edit self) -> State<n>? {
  claim @board == old @board and @live == old @live and identical(@seen, old @seen)
  claim if result is none { @pending.size == 0 }
  claim every real: State<n> {
    if is_awaited(old @expanded, (old @pending).items(), real) {
      is_awaited(@expanded, @pending.items(), real)
        or (result is some(state) and stands_for(state, real))
    }
  }

  turn = try @pending.pop_front()
  turn.play(@expanded[turn.before])
}

inline fn Turn.play<n>(self, before: Barrels<n>) -> State<n> {
  claim every real: State<n> {
    if @leads_to(before, real) { stands_for(result, real) }
  }

  var state = State { barrels: before.without(@from), keeper: @from }
  if @to is some(to) { state.barrels.add(to, before.kind_at(@from)) }
  state
}

inline fn Prover.expand<n>(edit self, zone: Squares<n>, barrels: Barrels<n>, reach: Squares<n>) {
  claim @board == old @board and @live == old @live and identical(@seen, old @seen)
  claim @expanded == old @expanded + [barrels]
  claim every step in @board.layout.steps() {
    are_queued(
      @pending.items(),
      @live,
      @board.free(barrels),
      @expanded.size - 1,
      barrels,
      reach,
      step,
    )
  }

  claim every real: State<n> {
    if is_awaited(old @expanded, (old @pending).items(), real) {
      is_awaited(@expanded, @pending.items(), real)
    }
  }

  (before, free, steps) = (u32(@expanded.size), @board.free(barrels), @board.layout.steps())
  @expanded.push(barrels)
  for i, step in steps {
    invariant keeps_turns((old @pending).items(), @pending.items())
    invariant every k in 0..i {
      are_queued(@pending.items(), @live, free, before, barrels, reach, steps[k])
    }

    spec earlier = @pending.items()
    queue_pushes(edit @pending, zone, @live, free, before, barrels, reach, step)
    prove every k in 0..i {
      are_queued(@pending.items(), @live, free, before, barrels, reach, steps[k])
    } by {
      stays_queued(earlier, @pending.items(), @live, free, before, barrels, steps[k])
    }
  }
}

// Queues every push in one direction.
inline fn queue_pushes<n>(
  edit pending: Deque<Turn>,
  zone: Squares<n>,
  live: Squares<n>,
  free: Squares<n>,
  before: u32,
  barrels: Barrels<n>,
  reach: Squares<n>,
  step: Int,
) {
  claim keeps_turns((old pending).items(), pending.items())
  claim are_queued(pending.items(), live, free, before, barrels, reach, step)

  movable = Squares.between(reach, free, step).intersection(barrels.all())
  var rest = movable
  while not rest.is_empty() {
    invariant every s in 0..64 * n {
      if movable.holds(s) and not rest.holds(s) {
        is_queued(pending.items(), live, free, before, s, step, barrels.kind_at(s))
      }
    }

    from = rest.lowest()
    rest = rest.without(Squares.only<n>(from))
    spec earlier = pending.items()
    queue_push(edit pending, zone, live, free, before, from, step, barrels.kind_at(from))
    proof stays_queued(earlier, pending.items(), live, free, before, barrels, step)
  }
}

// Queues a turn for each square where one push might end.
inline fn queue_push<n>(
  edit pending: Deque<Turn>,
  zone: Squares<n>,
  live: Squares<n>,
  free: Squares<n>,
  before: u32,
  from: Int,
  step: Int,
  kind: Kind,
) {
  claim keeps_turns((old pending).items(), pending.items())
  claim is_queued(pending.items(), live, free, before, from, step, kind)

  var to = from
  while free.has(to + step) {
    invariant every end in 0..64 * n {
      if can_roll(free, from, step, end) and live.holds(end) {
        has_turn(pending.items(), before, from, end) or can_roll(free, to, step, end)
      }
    }

    to += step
    if live.has(to) {
      if not zone.has(to) {
        // Most arrangements can be cleared, and trying this first soon shows it.
        pending.push_front(Turn { before, from: u16(from), to: none })
        return
      }

      pending.push_back(Turn { before, from: u16(from), to: u16(to) })
    }

    if kind is :upright { return }
  }
}
