// Finds the fewest moves among all the solutions that have the fewest pushes.
//
// Their number of pushes is known, so it sweeps through the states one push at a time, and keeps
// those that might be solved with the pushes that are left. Every way into a state is known by the
// time that it's expanded, and so that's done only once.
import parallel
import /src/board { Board, State }
import /src/memory
import /src/packing { Packing }
import /src/rules { Cellar, Move, Position }
import /src/search { StateLimit }
import /src/state_table { Route, StateTable }
import /src/walking
import ./arrivals { Arrival }
import ./expander { Budget, Expander }
import ./gauge { Gauge }

// This much of its budget is left for what isn't counted, such as the chart, and memory that has
// been freed but not given back.
const spare_bytes = 150_000_000

// A state usually takes less than this beside its key, most of it for its arrivals.
const overhead_bytes = 125

// The expanders work side by side on shares of a layer, each of which makes at most about this many
// words of keys. Their offers are taken in order, so neither number changes the answer.
const expander_count = 16
const share_words = 1 << 16

const prefetch_distance = 16

type Sweep<n> {
  packing: Packing,
  states: StateTable,
  limit: Int,

  // By default, there's also a limit on memory, since a state may have any number of arrivals.
  max_bytes: Int?,

  // The arrivals after each number of pushes, in order of state and then of moves. Of the
  // earlier ones, only those that lead to the latest are kept.
  layers: List<List<Arrival>>,

  expanders: List<Expander<n>>,

  // How many arrivals an expander is given at a time.
  share: Int,
}

// Returns none if it reaches the limit. The solution has to have the fewest pushes.
pub fn shorten<n>(
  board: Board<n>,
  cellar: Cellar,
  start: Position,
  solution: [Move],
  limit: StateLimit?,
) -> List<Move>? {
  var sweep = Sweep.new(board, board.state(start), Gauge.new(board, cellar, start), limit)
  for pushes in reverse 1..=rules.push_count(solution) {
    if not sweep.advance(Budget { pushes, moves: solution.size }) { return none }
  }

  walking.moves_through(cellar, start, sweep.best_path().map(state => board.position(state)))
}

fn Sweep.new<n>(board: Board<n>, start: State<n>, gauge: Gauge<n>, limit: StateLimit?) -> Sweep<n> {
  packing = Packing.new(board.layout, start.barrels)
  var states = StateTable(packing.key_words), key = List<u64>()
  packing.pack(board.normalize(start), edit key)
  state = states.add(key, Route { parent: 0, pushes: 0 })
  state_bytes = memory.word_bytes * packing.key_words + overhead_bytes
  Sweep {
    packing,
    states,
    limit: limit else (memory.par_budget / state_bytes),
    max_bytes: if limit is none {
      memory.par_budget - spare_bytes - gauge.shared_bytes()
    } else {
      none
    },
    layers: [[Arrival { state, keeper: u32(start.keeper), moves: 0, before: 0 }]],
    expanders: List.filled(expander_count, Expander.new(board, packing, gauge)),
    share: share_words.ceil_div(packing.key_words * (start.barrels.all().count() + 1)),
  }
}

// Adds the next layer. Returns false if there's no room for it.
fn Sweep.advance<n>(edit self, budget: Budget) -> Bool {
  (layer, pushes) = (@layers[@layers.size - 1], u32(@layers.size))
  var next = List<Arrival>()
  for first in 0..layer.size by expander_count * @share {
    count = min((layer.size - first).ceil_div(@share), expander_count)
    @expanders[..count].parallel_each((i, edit expander) => {
      start = first + i * @share
      expander.run(@states, layer, start, min(start + @share, layer.size), budget)
    })

    for expander in @expanders[..count] {
      for i, offer in expander.offers {
        if i + prefetch_distance < expander.offers.size {
          @states.prefetch(expander.key(i + prefetch_distance))
        }

        known = @states.find(expander.key(i))
        if known is none and @states.size >= @limit { return false }

        // No solution with the fewest pushes comes to a state later than it could have.
        if known is some(id) and @states.route(id).pushes < pushes { continue }
        route = Route { parent: layer[offer.before].state, pushes }
        state = known else @states.add(expander.key(i), route)
        next.push(Arrival { state, keeper: offer.keeper, moves: offer.moves, before: offer.before })
      }
    }

    if @max_bytes is some(most) and @peak_bytes(next.size) > most { return false }
  }

  // Sorting takes room, so the dead ends go first.
  @layers.push(next)
  arrivals.drop_dead_ends(edit @layers)
  parallel.sort_by(edit @layers[pushes], arrival => (arrival.state, arrival.moves))
  true
}

// Returns the most memory that it will take to finish a layer of so many arrivals.
fn Sweep.peak_bytes<n>(self, added: Size) -> Int {
  @states.bytes()
    + arrivals.peak_bytes(@layers, added)
    + @expanders.sum(expander => expander.bytes())
}

// Returns the state after each push on the way to the last layer's quickest arrival.
fn Sweep.best_path<n>(self) -> List<State<n>> {
  // The solution that the sweep was given is within its budget, so only a wrong bound loses it.
  var at = @layers[@layers.size - 1].find_min_by(arrival => arrival.moves)
    else panic("the search for a par found no solution")

  var path = List<State<n>>()
  for layer in reverse @layers[1..] {
    path.push(@packing.unpack<n>(@states.key(layer[at].state)))
    at = layer[at].before
  }

  path.reversed()
}
