// Why a lost game shows that real positions are hopeless.
//
// A real position is "seen" if it has all the barrels of an arrangement that the game has expanded,
// with the keeper where the game's has been, and "awaited" if a pending turn leads to such a one.
// Each move from a seen position leads to one that's seen, awaited or has a barrel on a dead
// square. So once no turn is pending, play never gets out of those, and none of them is solved.
part of deadlock

spec fn is_seen<n>(seen: Map<Barrels<n>, Squares<n>>, real: State<n>) -> Bool {
  opaque

  any barrels: Barrels<n> {
    seen.get(barrels) is some(area) and real.barrels.include(barrels) and area.holds(real.keeper)
  }
}

spec fn is_awaited<n>(expanded: [Barrels<n>], pending: [Turn], real: State<n>) -> Bool {
  opaque

  any turn in pending {
    turn.before < expanded.size and turn.leads_to(expanded[turn.before], real)
  }
}

spec fn Turn.leads_to<n>(self, before: Barrels<n>, real: State<n>) -> Bool {
  opaque

  real.keeper == @from
    and (every s in 0..64 * n {
      if s != @from and before.upright.holds(s) { real.barrels.upright.holds(s) }
    })
    and (every s in 0..64 * n {
      if s != @from and before.lying.holds(s) { real.barrels.lying.holds(s) }
    })
    and if @to is some(to) { real.barrels.of_kind(before.kind_at(@from)).holds(to) } else { true }
}

spec fn stands_for<n>(state: State<n>, real: State<n>) -> Bool {
  real.keeper == state.keeper and real.barrels.include(state.barrels)
}

// A turn puts the barrel on that square, or else clears it, which is at least as good.
spec fn has_turn(pending: [Turn], before: Int, from: Int, to: Int) -> Bool {
  any turn in pending {
    turn.before == before
      and turn.from == from
      and if turn.to is some(end) { end == to } else { true }
  }
}

// There's a turn for each live square where this push might end.
spec fn is_queued<n>(
  pending: [Turn],
  live: Squares<n>,
  free: Squares<n>,
  before: Int,
  from: Int,
  step: Int,
  kind: Kind,
) -> Bool {
  opaque

  every to in 0..64 * n {
    if can_roll(free, from, step, to) and (kind is :lying or to == from + step) and live.holds(to) {
      has_turn(pending, before, from, to)
    }
  }
}

spec fn are_queued<n>(
  pending: [Turn],
  live: Squares<n>,
  free: Squares<n>,
  before: Int,
  barrels: Barrels<n>,
  reach: Squares<n>,
  step: Int,
) -> Bool {
  every from in 0..64 * n {
    if barrels.holds(from) and reach.holds(from - step) and free.holds(from + step) {
      is_queued(pending, live, free, before, from, step, barrels.kind_at(from))
    }
  }
}

spec fn keeps_turns(earlier: [Turn], later: [Turn]) -> Bool {
  every turn in earlier { later.has(turn) }
}

proof fn stays_queued<n>(
  earlier: [Turn],
  later: [Turn],
  live: Squares<n>,
  free: Squares<n>,
  before: Int,
  barrels: Barrels<n>,
  step: Int,
) {
  require keeps_turns(earlier, later)
  claim every from in 0..64 * n {
    if is_queued(earlier, live, free, before, from, step, barrels.kind_at(from)) {
      is_queued(later, live, free, before, from, step, barrels.kind_at(from))
    }
  }
}

spec fn Prover.accounts_for<n>(self, real: State<n>) -> Bool {
  is_seen(@seen, real)
    or is_awaited(@expanded, @pending.items(), real)
    or not game.are_within(real.barrels, @live)
}

// The loop's invariant. `next` is the state that has been taken from the queue, if there is one.
spec fn Prover.has_no_way_out<n>(self, next: State<n>?) -> Bool {
  every before: State<n> {
    every after: State<n> {
      if is_seen(@seen, before) and is_move(@board, before, after) {
        @accounts_for(after) or (next is some(state) and stands_for(state, after))
      }
    }
  }
}

spec fn has_seen_all<n>(
  board: Board<n>,
  seen: Map<Barrels<n>, Squares<n>>,
  start: State<n>,
) -> Bool {
  board.reach(start) returns _ and every real: State<n> {
    if real.barrels.include(start.barrels) and board.reach(start).holds(real.keeper) {
      is_seen(seen, real)
    }
  }
}

spec fn has_no_win<n>(board: Board<n>, seen: Map<Barrels<n>, Squares<n>>) -> Bool {
  every real: State<n> {
    if is_seen(seen, real) { not game.is_solved(board, real) }
  }
}

// A real move either leaves the arrangement alone, or is one of its turns.
proof fn follows_a_real_move<n>(
  board: Board<n>,
  live: Squares<n>,
  expanded: [Barrels<n>],
  pending: [Turn],
  number: Int,
  reach: Squares<n>,
  before: State<n>,
  after: State<n>,
) {
  require 0 <= number < expanded.size

  spec barrels = expanded[number]
  spec free = board.free(barrels)

  require reach.is_sealed(free, board.layout.stride)
  require every step in board.layout.steps() {
    are_queued(pending, live, free, number, barrels, reach, step)
  }

  require before.barrels.include(barrels), reach.holds(before.keeper), is_move(board, before, after)

  claim (after.barrels.include(barrels) and reach.holds(after.keeper))
    or is_awaited(expanded, pending, after)
    or not game.are_within(after.barrels, live)

  (from, step) = (after.keeper, after.keeper - before.keeper)
  prove after.barrels == before.barrels
    or any to in 0..64 * n { game.is_push(board, before, after, to) }
  if not barrels.holds(from) {
    prove free.holds(from) and reach.touches(from, board.layout.stride)
    prove after.barrels.include(barrels)
  } else if game.are_within(after.barrels, live) {
    prove are_queued(pending, live, free, number, barrels, reach, step)
    prove every to in 0..64 * n {
      if game.is_push(board, before, after, to) { is_awaited(expanded, pending, after) }
    } by {
      game.rolls_past_fewer_barrels(board.free(before.barrels), free, from, step, to)
      prove has_turn(pending, number, from, to)
      prove every turn in pending {
        if turn.from == from and (if turn.to is some(end) { end == to } else { true }) {
          turn.leads_to(barrels, after)
        }
      }
    }
  }
}

proof fn cannot_be_solved<n>(prover: Prover<n>, real: State<n>, moves: Size) {
  require prover.has_no_way_out(none),
    has_no_win(prover.board, prover.seen),
    prover.pending.size == 0
  require prover.accounts_for(real)
  decreases moves
  claim not game.can_be_solved(prover.board, real, moves)

  if moves > 0 {
    prove every next: State<n> {
      if is_move(prover.board, real, next) { not game.can_be_solved(prover.board, next, moves - 1) }
    } by {
      game.stays_stranded(prover.board, prover.live, real, next)
      cannot_be_solved(prover, next, moves - 1)
    }
  }
}

proof fn all_that_was_seen_is_hopeless<n>(prover: Prover<n>) {
  require prover.has_no_way_out(none),
    has_no_win(prover.board, prover.seen),
    prover.pending.size == 0
  claim every real: State<n> {
    if is_seen(prover.seen, real) { is_hopeless(prover.board, real) }
  } by {
    prove every moves: Size { not game.can_be_solved(prover.board, real, moves) } by {
      cannot_be_solved(prover, real, moves)
    }
  }
}
