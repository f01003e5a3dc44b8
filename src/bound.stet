// A lower bound on the pushes that a state still needs.
//
// It pairs barrels with marks as cheaply as it can, as if no barrel were in another's way. It lets
// a lying barrel stop anywhere along its roll, because another barrel might be there to stop it.
// One push lowers the bound by at most one, which the search relies on.
import ./assignment { Assignment }
import ./board { Barrels, Board, Push }
import ./memory
import ./rules { Kind }
import ./squares { Squares }

// The cost of a mark that a barrel can't get to. It's more than any sum of real distances, since a
// board has fewer than 2^12 squares.
const unreachable: u32 = 1 << 24

const distance_bytes = memory.bytes_each(unreachable)

pub type Bound<n> {
  // The squares from which a barrel might get to a mark. The other floor is dead.
  pub readonly live: Squares<n>,
  mark_count: Size,

  // The pushes to each mark, in a row for each square and kind. Copies of a bound share them.
  distances: Frozen<List<u32>>,

  // The barrels that were last measured, and their cheapest pairing.
  measured: Barrels<n>? = none,
  assignment: Assignment,
}

pub fn Bound.new<n>(board: Board<n>) -> Bound<n> {
  mark_count = board.marks.count()
  var distances = List.filled(2 * board.layout.size * mark_count, unreachable)
  var live = Squares<n>(), column = 0
  board.marks.each(mark => {
    for kind in Kind.all {
      for square, pushes in pushes_to(board, mark, kind) {
        if pushes == unreachable { continue }
        distances[row(square, kind, mark_count) + column] = pushes
        live.add(square)
      }
    }

    column += 1
  })

  Bound { live, mark_count, distances: Frozen.of(distances), assignment: Assignment(mark_count) }
}

pub fn Bound.shared_bytes<n>(self) -> Int { distance_bytes * @distances.size }

// Returns the bound, or none if the barrels can't each get to a different mark. It's quick to
// measure the same barrels again.
pub inline fn Bound.measure<n>(edit self, barrels: Barrels<n>) -> Int? {
  if @measured != barrels { @pair_up(barrels) }
  if_reachable(@assignment.total)
}

fn Bound.pair_up<n>(edit self, barrels: Barrels<n>) {
  @assignment.clear()
  barrels.each((square, kind) => @assignment.add_row(@distances, @row(square, kind)))
  @measured = barrels
}

// Returns the bound after a push from the barrels that were last measured, and is much quicker.
pub fn Bound.measure_after<n>(edit self, push: Push) -> Int? {
  (old_row, new_row) = (@row(push.from, push.kind), @row(push.to, push.kind))
  if_reachable(@assignment.total_if_replaced(@distances, old_row, new_row))
}

// Returns the barrels that every cheapest pairing leaves on their marks. No push of one of them
// lowers the bound.
pub fn Bound.idle_barrels<n>(edit self, barrels: Barrels<n>) -> Squares<n> {
  _ = @measure(barrels)
  var idle = Squares<n>()
  for start in @assignment.fixed_free_rows(@distances) { idle.add(square_of(start, @mark_count)) }
  idle
}

fn if_reachable(total: Int) -> Int? {
  if total < unreachable { total } else { none }
}

inline fn Bound.row<n>(self, square: Int, kind: Kind) -> Int { row(square, kind, @mark_count) }

// Returns where a barrel's row starts in `distances`.
inline fn row(square: Int, kind: Kind, mark_count: Size) -> Int {
  (2 * square + Int(kind is :lying)) * mark_count
}

// Undoes `row`, but for the kind.
fn square_of(start: Int, mark_count: Size) -> Int { start / mark_count / 2 }

// Returns the fewest pushes from each square to the mark, by pulling a barrel away from it.
fn pushes_to<n>(board: Board<n>, mark: Int, kind: Kind) -> List<u32> {
  var pushes = List.filled(board.layout.size, unreachable), pending = Deque<Int>()
  pushes[mark] = 0
  pending.push_back(mark)
  while pending.pop_front() is some(to) {
    for step in board.layout.steps() {
      // A square that's as near as this one covers the rest of the line itself.
      var from = to - step
      while board.floor.has(from) and board.floor.has(from - step) and pushes[from] > pushes[to] {
        if pushes[from] == unreachable {
          pushes[from] = pushes[to] + 1
          pending.push_back(from)
        }

        if kind is :upright { break }
        from -= step
      }
    }
  }

  pushes
}
