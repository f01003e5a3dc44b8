// Lists the pushes that might still be part of a par.
import /src/board { Board, State }
import /src/memory
import /src/packing { Packing }
import /src/state_table { StateTable }
import ./arrivals { Arrival, Walker }
import ./gauge { Gauge }

// How many pushes are still to be made, and the most moves that a whole solution may have.
pub data Budget { pushes: Int, moves: Int }

// An arrival whose state hasn't been looked up yet.
pub data Offer { keeper: u32, moves: u32, before: u32 }

const offer_bytes = memory.bytes_each(Offer { keeper: 0, moves: 0, before: 0 })

pub type Expander<n> {
  pub readonly offers: List<Offer> = [],

  // The key of each offer's state.
  keys: List<u64> = [],

  board: Board<n>,
  packing: Packing,
  gauge: Gauge<n>,
  walker: Walker,
}

pub fn Expander.new<n>(board: Board<n>, packing: Packing, take gauge: Gauge<n>) -> Expander<n> {
  Expander { board, packing, gauge, walker: Walker(board.layout) }
}

pub inline fn Expander.key<n>(self, offer: Int) -> [u64] {
  @keys[offer * @packing.key_words..(offer + 1) * @packing.key_words]
}

// Returns the memory of its offers.
pub fn Expander.bytes<n>(self) -> Int {
  offer_bytes * @offers.size + memory.word_bytes * @keys.size
}

// Expands each state whose first arrival is in `start..end`. The layer has to be in order of state,
// and then of moves.
pub fn Expander.run<n>(
  edit self,
  states: StateTable,
  layer: [Arrival],
  start: Int,
  end: Int,
  budget: Budget,
) {
  @offers.clear()
  @keys.clear()
  for first in start..end {
    id = layer[first].state
    if first > 0 and layer[first - 1].state == id { continue }
    count = layer[first..].find_where(arrival => arrival.state != id) else (layer.size - first)
    @expand(@packing.unpack<n>(states.key(id)), layer[first..first + count], first, budget)
  }
}

fn Expander.expand<n>(edit self, state: State<n>, arrivals: [Arrival], first: Int, budget: Budget) {
  if not @gauge.allows(state, budget.pushes) { return }
  reach = @board.reach(state)
  chokepoints = reach.chokepoints(@board.layout.stride)
  @walker.spread(arrivals, reach)
  @board.each_push(state.barrels, reach, push => {
    approach = @walker.approach(push.from - push.step)
    if approach.moves + budget.pushes > budget.moves { return }
    if not @gauge.allows_push(push, budget.pushes) { return }

    before = u32(first + approach.arrival)
    @offers.push(Offer { keeper: u32(push.from), moves: approach.moves + 1, before })
    @packing.pack(@board.normalize_after(state.after(push), reach, chokepoints), edit @keys)
  })
}
