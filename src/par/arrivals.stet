// The ways into a state, and the shortest walk from any of them to each square.
//
// States that are only a walk apart count as one. But that walk costs moves, so a par has to know
// where each push into a state left the keeper, and how many moves it had taken by then.
import /src/board { Layout }
import /src/memory
import /src/squares { Squares }
import /src/state_table { StateId }

// An arrival's index among those that have as many pushes.
pub type Place = u32

// `before` is the arrival that this one went on from, a push earlier.
pub data Arrival { state: StateId, keeper: u32, moves: u32, before: Place }

const arrival_bytes = memory.bytes_each(Arrival { state: 0, keeper: 0, moves: 0, before: 0 })

// The fewest moves that get the keeper to a square, and the index of the arrival that they follow.
pub data Approach { moves: u32, arrival: u32 }

const unreached = Approach { moves: u32.max_value(), arrival: 0 }

pub type Walker { layout: Layout, approaches: List<Approach>, queue: List<Int> = [] }

pub fn Walker.new(layout: Layout) -> Walker {
  Walker { layout, approaches: List.filled(layout.size, unreached) }
}

// Searches breadth first from all the arrivals of one state, which have to be in order of their
// moves. Each joins in when the search has come to that many.
pub fn Walker.spread<n>(edit self, arrivals: [Arrival], reach: Squares<n>) {
  for square in @queue { @approaches[square] = unreached }
  @queue.clear()

  var joined = 0, done = 0, moves = arrivals[0].moves
  while done < @queue.size or joined < arrivals.size {
    while arrivals.get(joined) is some(arrival) and arrival.moves == moves {
      @visit(arrival.keeper, Approach { moves, arrival: u32(joined) })
      joined += 1
    }

    moves += 1
    end = @queue.size
    for at in done..end {
      square = @queue[at]
      further = Approach { moves, arrival: @approaches[square].arrival }
      for step in @layout.steps() {
        if reach.has(square + step) { @visit(square + step, further) }
      }
    }

    done = end
  }
}

inline fn Walker.visit(edit self, square: Int, approach: Approach) {
  if @approaches[square].moves != unreached.moves { return }
  @approaches[square] = approach
  @queue.push(square)
}

// The square has to be in the reach that was last spread over.
pub inline fn Walker.approach(self, square: Int) -> Approach { @approaches[square] }

// Returns the most memory that the layers will take while another of this size is added, the dead
// ends are dropped, and it's sorted.
pub fn peak_bytes(layers: [List<Arrival>], added: Size) -> Int {
  // Sorting takes a copy of the new layer.
  scratch = max(dropping_bytes * layers[layers.size - 1].size, arrival_bytes * added)
  arrival_bytes * (layers.sum(layer => layer.size) + added) + scratch
}

// Drops the arrivals that don't lead to any of the last layer's, which is nearly all of them. Those
// that are left stay in order.
pub fn drop_dead_ends(edit layers: [List<Arrival>]) {
  for later in reverse 1..layers.size {
    // The layers before one that has lost nothing were cleared by the last call.
    if not keep_used(edit layers[later - 1], edit layers[later]) { return }
  }
}

// For each earlier arrival, `keep_used` takes a flag, a place and perhaps a copy.
const dropping_bytes = memory.bytes_each(false) + memory.bytes_each(Place(0)) + arrival_bytes

// Returns whether any were dropped.
fn keep_used(edit earlier: List<Arrival>, edit later: [Arrival]) -> Bool {
  var is_used = List.filled(earlier.size, false)
  for arrival in later { is_used[arrival.before] = true }

  var kept = List<Arrival>(), places = List.filled(earlier.size, Place(0))
  for at, arrival in earlier {
    places[at] = Place(kept.size)
    if is_used[at] { kept.push(arrival) }
  }

  for edit arrival in later { arrival.before = places[arrival.before] }
  earlier = kept
  earlier.size < places.size
}
