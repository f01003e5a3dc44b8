// Proves that a few neighboring barrels can never be cleared, whatever the others do.
//
// The proof tries every line of play in an easier game, which has only those barrels, and in which:
// - a lying barrel may stop anywhere along its roll, since a barrel that was left out could stop it
// - a barrel is cleared, and vanishes, once it rests on a live square away from where they started.
//
// Any solution of the real level would win that game too, by ignoring the other barrels' pushes. So
// if that game can't be won, nor can any position that contains the arrangement.
import ./board { Barrels, Board, Push, State }
import ./squares { Squares }

// An arrangement that's hopeless if the keeper is anywhere in the area. Only a proof can make one.
pub type Pattern<n> { pub readonly barrels: Barrels<n>, pub readonly keeper_area: Squares<n> }

pub inline fn Pattern.matches<n>(self, state: State<n>) -> Bool {
  state.barrels.upright.has_all(@barrels.upright)
    and state.barrels.lying.has_all(@barrels.lying)
    and @keeper_area.has(state.keeper)
}

// If the suspect's barrels can never be cleared, returns a pattern of those that the proof needs.
pub fn find_pattern<n>(board: Board<n>, live: Barrels<n>, suspect: State<n>) -> Pattern<n>? {
  zone = board.around(suspect.barrels.all())
  if can_clear(board, live, zone, suspect) { return none }

  var core = suspect
  suspect.barrels.all().each(square => {
    fewer = State { ..core, barrels: core.barrels.without(square) }
    if not can_clear(board, live, zone, fewer) { core = fewer }
  })

  Pattern { barrels: core.barrels, keeper_area: board.reach(core) }
}

// Returns whether the easier game can be won, by getting every barrel onto a mark or out of the
// zone.
fn can_clear<n>(board: Board<n>, live: Barrels<n>, zone: Squares<n>, start: State<n>) -> Bool {
  var seen = Set<State<n>>(), pending = Deque<State<n>>()
  pending.push_back(start)
  while pending.pop_front() is some(state) {
    if board.marks.has_all(state.barrels.all()) { return true }
    reach = board.reach(state)
    normalized = State { ..state, keeper: reach.lowest() }
    if seen.has(normalized) { continue }
    seen.add(normalized)

    board.each_push(state.barrels, reach, push => {
      var to = push.from
      while to != push.to {
        to += push.step
        if not live.has(to, push.kind) { continue }
        if zone.has(to) {
          pending.push_back(state.after(Push { ..push, to }))
        } else {
          // Most arrangements can be cleared, and trying this first soon shows it.
          pending.push_front(State { barrels: state.barrels.without(push.from), keeper: push.from })
          break
        }
      }
    })
  }

  false
}
