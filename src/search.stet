// An A* search over pushes. Its bound falls by at most one with each push, so the first solved
// state to come out of the frontier has been reached by the fewest.
//
// A barrel is idle if it's on a mark, and the bound has no use for moving it. Pushing one raises
// the estimate, so where there are many, those pushes aren't stored until the search has got that
// far.
import ./board { Board, Push, State }
import ./frontier { Entry, Errand, Frontier }
import ./lookout { Lookout, Obstacle }
import ./memory
import ./packing { Packing }
import ./rules { Position }
import ./squares { Squares }
import ./state_table { Route, StateId, StateTable }

pub type StateLimit = Int where 1 <= it <= state_table.max_states

pub type Ending = found(StateId) | exhausted | over_limit

// A state takes about this much beside its key: its route, its slots and its place in the frontier.
const overhead_bytes = 24

// With no more barrels than this on marks, it costs little to store all of their pushes at once.
const few_barrels = 16

// A search that puts off pushes in this many states stops doing so. The level isn't an easy one,
// and it could otherwise take hours to reach its limit.
const patience = 5000

const start_id: StateId = 0

pub type Search<n> {
  pub lookout: Lookout<n>,

  // If the start is lost at a glance, this says why, and the search is exhausted at once.
  pub readonly obstacle: Obstacle?,

  packing: Packing,
  states: StateTable,
  frontier: Frontier,
  patience_left: Int = patience,

  // The pushes from the state that's being expanded, and the keys of the states that they lead to.
  pushes: List<Push> = [],
  keys: List<u64> = [],
}

pub fn Search.new<n>(board: Board<n>, start: State<n>) -> Search<n> {
  packing = Packing.new(board.layout, start.barrels)
  var states = StateTable(packing.key_words), key = List<u64>()
  packing.pack(board.normalize(start), edit key)
  _ = states.add(key, Route { parent: start_id, pushes: 0 })

  var lookout = Lookout.new(board), frontier = Frontier()
  obstacle = lookout.obstacle_in(start)
  if obstacle is none and lookout.bound.measure(start.barrels) is some(remaining) {
    frontier.add(Entry { id: start_id, pushes: 0, remaining })
  }

  Search { lookout, obstacle, packing, states, frontier }
}

pub fn Search.state_count<n>(self) -> Int { @states.size }

// Returns about how many states it could have stored in the time that it has taken. A short search
// spends most of that on proofs, whose steps are slower on a larger bitboard.
pub fn Search.time_in_states<n>(self) -> Int { @states.size + @lookout.book.effort() * n / 32 }

// Returns about how many of this level's states fit in so many bytes.
pub fn Search.states_fitting<n>(self, bytes: Size) -> Int {
  bytes / (memory.word_bytes * @packing.key_words + overhead_bytes)
}

// Returns none once it has more than `pause` states, and can then be run again.
pub fn Search.run_until<n>(edit self, pause: Int, limit: StateLimit) -> Ending? {
  while @states.size <= pause {
    entry = @frontier.pop() else return :exhausted

    // A state gets another entry when a shorter route is found, and its old one is left behind.
    if @states.route(entry.id).pushes < entry.pushes { continue }
    if entry.remaining == 0 { return :found(entry.id) }
    if not @expand(entry, limit) { return :over_limit }
  }

  none
}

// Returns the position after each push on the way to a state. Where its keeper is means nothing.
pub fn Search.path_to<n>(self, id: StateId) -> List<Position> {
  var at = id, path = List<Position>()
  while at != start_id {
    path.push(@lookout.board.position(@state(at)))
    at = @states.route(at).parent
  }

  path.reversed()
}

// The same, with one more push from that state.
pub fn Search.way_in<n>(self, before: StateId, push: Push) -> List<Position> {
  @path_to(before) + [@lookout.board.position(@state(before).after(push))]
}

fn Search.state<n>(self, id: StateId) -> State<n> { @packing.unpack<n>(@states.key(id)) }

// Adds the states that are one push further on. Returns false if there's no room for them.
fn Search.expand<n>(edit self, entry: Entry, limit: StateLimit) -> Bool {
  state = @state(entry.id)
  if entry.errand is :revisit {
    idle = @lookout.bound.idle_barrels(state.barrels)
    _ = @list_pushes(entry, state, idle)
    return @store_pushes(entry, state, :long_shot, limit)
  }

  busy = state.barrels.all().without(@barrels_to_put_off(state))
  has_others = @list_pushes(entry, state, busy)
  if has_others { @frontier.add(revisit_of(entry, state)) }
  @store_pushes(entry, state, :usual, limit)
}

// Returns the idle barrels, or no barrels if it isn't worth finding them.
fn Search.barrels_to_put_off<n>(edit self, state: State<n>) -> Squares<n> {
  if @patience_left == 0
      or state.barrels.within(@lookout.board.marks).all().count() <= few_barrels {
    return Squares<n>()
  }

  @patience_left -= 1
  @lookout.bound.idle_barrels(state.barrels)
}

// Returns an entry for the same state, at the lowest estimate that an idle barrel's push can have.
fn revisit_of<n>(entry: Entry, state: State<n>) -> Entry {
  // If no barrel rolls, each push changes the bound by an odd number.
  rise = if state.barrels.lying.is_empty() { 2 } else { 1 }
  Entry { ..entry, remaining: entry.remaining + rise, errand: :revisit }
}

// Fills in `pushes` and `keys` for the chosen barrels, and returns whether another could be pushed
// too. Packing them all before any is looked up lets their cache misses overlap.
fn Search.list_pushes<n>(edit self, entry: Entry, state: State<n>, chosen: Squares<n>) -> Bool {
  @pushes.clear()
  @keys.clear()
  board = @lookout.board
  reach = board.reach(state)
  chokepoints = reach.chokepoints(board.layout.stride)
  var has_others = false
  board.each_push(state.barrels, reach, push => {
    if not @lookout.bound.live.has(push.to) { return }
    if not chosen.has(push.from) {
      has_others = true
      return
    }

    next = state.after(push)
    if @lookout.book.find(next, push.to) is some(pattern) {
      @lookout.sightings.record(pattern, entry.pushes, :plain(entry.id, push))
      return
    }

    @pushes.push(push)
    @packing.pack(board.normalize_after(next, reach, chokepoints), edit @keys)
    @states.prefetch(@keys.last_items(@packing.key_words))
  })

  has_others
}

// Stores the states that the listed pushes lead to, and gives each an entry with this errand.
// Returns false if there's no room for them.
fn Search.store_pushes<n>(
  edit self,
  entry: Entry,
  state: State<n>,
  errand: Errand,
  limit: StateLimit,
) -> Bool {
  route = Route { parent: entry.id, pushes: u32(entry.pushes + 1) }
  for i in 0..@pushes.size {
    key = @keys[i * @packing.key_words..(i + 1) * @packing.key_words]
    known = @states.find(key)
    if known is some(id) and @states.route(id).pushes <= route.pushes { continue }

    // This is measured here so that a state with nothing new to store never pays for it.
    _ = @lookout.bound.measure(state.barrels)
    push = @pushes[i]
    remaining = @lookout.bound.measure_after(push) else continue
    if @lookout.book.learn(state.after(push), push.to) is some(pattern) {
      @lookout.sightings.record(pattern, entry.pushes, :plain(entry.id, push))
      continue
    }

    if known is some(id) {
      @states.set_route(id, route)
    } else if @states.size >= limit {
      return false
    }

    id = known else @states.add(key, route)
    @frontier.add(Entry { id, pushes: route.pushes, remaining, errand })
  }

  true
}
