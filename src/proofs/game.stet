// The puzzle on a Board, move by move, which is what claims mean by "hopeless". It isn't compiled.
//
// It's more lenient than the referee, in that a roll may stop early. That only adds solutions.
import /src/board { Barrels, Board, State }
import /src/squares { Squares }

pub spec fn is_hopeless<n>(board: Board<n>, state: State<n>) -> Bool {
  opaque

  every moves: Size { not can_be_solved(board, state, moves) }
}

pub spec fn can_be_solved<n>(board: Board<n>, state: State<n>, moves: Int) -> Bool {
  decreases max(moves, 0)

  is_solved(board, state)
    or (moves > 0 and any next: State<n> {
      is_move(board, state, next) and can_be_solved(board, next, moves - 1)
    })
}

pub spec fn is_solved<n>(board: Board<n>, state: State<n>) -> Bool {
  are_within(state.barrels, board.marks)
}

pub spec fn are_within<n>(barrels: Barrels<n>, area: Squares<n>) -> Bool {
  area.covers(barrels.upright) and area.covers(barrels.lying)
}

// The keeper takes one step, and pushes any barrel that's there.
pub spec fn is_move<n>(board: Board<n>, before: State<n>, after: State<n>) -> Bool {
  opaque

  is_legal(board, before)
    and is_legal(board, after)
    and board.layout.is_step(after.keeper - before.keeper)
    and (after.barrels == before.barrels
      or any to in 0..64 * n { is_push(board, before, after, to) })
}

pub spec fn is_legal<n>(board: Board<n>, state: State<n>) -> Bool {
  state.barrels.are_apart()
    and board.floor.holds(state.keeper)
    and not state.barrels.holds(state.keeper)
}

pub spec fn is_push<n>(board: Board<n>, before: State<n>, after: State<n>, to: Int) -> Bool {
  (from, step) = (after.keeper, after.keeper - before.keeper)
  before.barrels.holds(from)
    and can_roll(board.free(before.barrels), from, step, to)
    and (before.barrels.lying.holds(from) or to == from + step)
    and is_moved(before.barrels.upright, after.barrels.upright, from, to)
    and is_moved(before.barrels.lying, after.barrels.lying, from, to)
}

pub spec fn is_moved<n>(before: Squares<n>, after: Squares<n>, from: Int, to: Int) -> Bool {
  every s in 0..64 * n {
    after.holds(s) == if s == to { before.holds(from) } else { s != from and before.holds(s) }
  }
}

// Steps over free squares lead from one square to the other.
pub spec fn can_roll<n>(free: Squares<n>, from: Int, step: Int, to: Int) -> Bool {
  decreases max(if step > 0 { 64 * n - from } else { from }, 0)
  claim if result { free.holds(to) and free.holds(from + step) }

  step != 0
    and free.holds(from + step)
    and (to == from + step or can_roll(free, from + step, step, to))
}

// These squares have the marks, and no barrel can be pushed onto them from anywhere else.
pub spec fn is_live<n>(board: Board<n>, live: Squares<n>) -> Bool {
  live.covers(board.marks)
    and every step in board.layout.steps() { has_no_way_in(board, live, step) }
}

pub spec fn has_no_way_in<n>(board: Board<n>, live: Squares<n>, step: Int) -> Bool {
  every s in 0..64 * n {
    if board.floor.holds(s - step) and board.floor.holds(s) and live.holds(s + step) {
      live.holds(s)
    }
  }
}

pub proof fn rolls_past_fewer_barrels<n>(
  free: Squares<n>,
  more: Squares<n>,
  from: Int,
  step: Int,
  to: Int,
) {
  require can_roll(free, from, step, to), more.covers(free)
  decreases max(if step > 0 { 64 * n - from } else { from }, 0)
  claim can_roll(more, from, step, to)

  if to != from + step { rolls_past_fewer_barrels(free, more, from + step, step, to) }
}

proof fn rolls_from_a_live_square<n>(
  board: Board<n>,
  live: Squares<n>,
  from: Int,
  step: Int,
  to: Int,
) {
  require has_no_way_in(board, live, step), can_roll(board.floor, from, step, to), live.holds(to)
  require board.floor.holds(from), board.floor.holds(from - step)
  decreases max(if step > 0 { 64 * n - from } else { from }, 0)
  claim live.holds(from)

  if to != from + step { rolls_from_a_live_square(board, live, from + step, step, to) }
}

// A barrel on a dead square never gets to a live one.
pub proof fn stays_stranded<n>(
  board: Board<n>,
  live: Squares<n>,
  before: State<n>,
  after: State<n>,
) {
  require is_live(board, live), is_move(board, before, after)
  claim if are_within(after.barrels, live) { are_within(before.barrels, live) }

  (from, step) = (after.keeper, after.keeper - before.keeper)
  prove every to in 0..64 * n {
    if is_push(board, before, after, to) and are_within(after.barrels, live) {
      are_within(before.barrels, live)
    }
  } by {
    rolls_past_fewer_barrels(board.free(before.barrels), board.floor, from, step, to)
    rolls_from_a_live_square(board, live, from, step, to)
  }
}
