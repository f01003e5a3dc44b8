// The deadlock patterns that a search has learned, and the choice of what to try proving next.
import ./board { Barrels, Board, State }
import ./deadlock { Pattern, Prover }
import ./proofs/game
import ./squares { Squares }
import ./state_table { hash }

// Larger patterns take longer to prove, and come up less often.
const max_barrels = 5

// Most proofs fail, so their effort is rationed. After a head start, they may visit one state for
// every few that the search asks about.
const head_start = 100_000
const requests_per_effort = 2

const acquittal_slots = 1 << 15

// Patterns are numbered from 0, in the order in which they were learned.
pub type PatternBook<n> {
  pub readonly patterns: List<Pattern<n>>,

  // For each square, the numbers of the patterns that have a barrel there.
  by_square: List<List<Int>>,

  // Hashes of suspects that couldn't be proved hopeless. A collision can cost a proof or a pattern,
  // but never rules a state out.
  acquittals: List<u64>,

  prover: Prover<n>,
  request_count: Int = 0,
}
  // A pattern is kept, and so can be used, only if every position that it matches is hopeless.
  claim every pattern in @patterns {
    deadlock.is_deadlock(@prover.board, pattern.barrels, pattern.keeper_area)
  }

pub fn PatternBook.new<n>(board: Board<n>, live: Squares<n>) -> PatternBook<n> {
  PatternBook {
    patterns: List<Pattern<n>>(),
    by_square: List.filled_by(board.layout.size, _ => List<Int>()),
    acquittals: List.filled(acquittal_slots, u64(0)),
    prover: Prover.new(board, live),
  }
}

// How many states all of its proofs have visited.
pub fn PatternBook.effort<n>(self) -> Int { @prover.effort }

// Returns the number of a known pattern that the state matches, among those that use this square.
pub inline fn PatternBook.find<n>(self, state: State<n>, square: Int) -> Int? {
  claim if result is not none { game.is_hopeless(@prover.board, state) }
  claim if result is some(number) {
    0 <= number < @patterns.size and @patterns[number].matches(state)
  }

  for number in @by_square[square] {
    if @patterns[number].matches(state) { return number }
  }

  none
}

// Tries to prove that the barrel on this square and those near it can never be cleared. If so,
// returns the number of a pattern that the state matches.
pub fn PatternBook.learn<n>(edit self, state: State<n>, square: Int) -> Int? {
  claim if result is not none { game.is_hopeless(@prover.board, state) }
  claim if result is some(number) {
    0 <= number < @patterns.size and @patterns[number].matches(state)
  }

  @request_count += 1
  if @prover.effort > head_start + @request_count / requests_per_effort { return none }

  cluster = cluster_at(@prover.board, state.barrels.all(), square)
  suspect = State { ..state, barrels: state.barrels.within(cluster) }
  hashed = hash(suspect.barrels.lying.words, hash(cluster.words, u64(suspect.keeper + 1)))
  slot = Int(hashed % acquittal_slots)
  if @acquittals[slot] == hashed { return none }
  if @patterns.find_where(known => known.matches(suspect)) is some(number) { return number }

  // allow(slow-guard): checking where the keeper stands is one pass over a bitboard.
  pattern = @prover.find_pattern(suspect) else {
    @acquittals[slot] = hashed
    return none
  }

  pattern.barrels.all().each(member => @by_square[member].push(@patterns.size))
  @patterns.push(pattern)
  @patterns.size - 1
}

// Returns a few barrels that form a chain of neighbors with the one on this square, nearest first.
inline fn cluster_at<n>(board: Board<n>, barrels: Squares<n>, square: Int) -> Squares<n> {
  var cluster = Squares.only<n>(square), neighbors = Squares<n>()
  for _ in 1..max_barrels {
    if neighbors.is_empty() {
      neighbors = board.around(cluster).intersection(barrels).without(cluster)
    }

    if neighbors.is_empty() { break }
    cluster.add(neighbors.lowest())
    neighbors = neighbors.without(cluster)
  }

  cluster
}
