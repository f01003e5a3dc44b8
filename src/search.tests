import ./helpers { drawing_of, level_of }
import ./model

pub fn run<n>(edit search: Search<n>, limit: StateLimit) -> Ending {
  search.run_until(limit, limit) else panic("the search passed its limit")
}

fn search_on<n>(drawing: Str) -> Search<n> {
  level = level_of(drawing)
  board = Board<n>(level.cellar)
  Search.new(board, board.state(level.start))
}

fn search_of(drawing: Str) -> Search<1> { search_on<1>(drawing) }

// The level has to fit a bitboard of n words.
pub fn fewest_pushes<n>(drawing: Str) -> Int? {
  var search = search_on<n>(drawing)
  match run(edit search, 1_000_000) {
    :found(id) => search.path_to(id).size
    :exhausted => none
    :over_limit => panic("too many states")
  }
}

test "it needs as few pushes as the model, and fails only when that does" (
  seed: u64,
  is_altered: Bool,
) {
  var drawing = model.solvable_level(seed, 5, 4, 3)
  if is_altered { drawing = model.with_a_mark_moved(drawing, seed) }
  expect fewest_pushes<1>(drawing) == model.fewest_pushes(drawing)
}

test "no two stored states are only a walk apart" (seed: u64) {
  drawing = model.solvable_level(seed, 5, 5, 4)
  cellar = level_of(drawing).cellar
  var search = search_of(drawing), covered = Set<Text>()
  _ = run(edit search, 100)
  for id in 0..search.state_count() {
    stored = drawing_of(cellar, search.lookout.board.position(search.state(u32(id))))
    expect not covered.has(stored)
    covered.extend(model.after_each_walk(stored))
  }
}

test "it stops when one more state would pass its limit" {
  drawing = "########\n#@$  . #\n########"
  var short = search_of(drawing), enough = search_of(drawing)
  expect run(edit short, 3) == :over_limit and short.state_count() == 3
  expect run(edit enough, 4) is :found(_)
}

test "no learned pattern or dead square is in a position that the model can solve" (seed: u64) {
  drawing = model.solvable_level(seed, 4, 4, 4)
  var search = search_of(drawing)
  while run(edit search, 1_000_000) is :found(_) {}  // Going on past each solution learns more.
  for position, fewest in model.solve_everything(drawing) {
    if fewest is none { continue }
    state = search.lookout.board.state(level_of(position).start)
    expect not search.lookout.book.patterns.any(pattern => pattern.matches(state))
    expect search.lookout.bound.live.has_all(state.barrels.all())
  }
}

test "a pattern is learned once, and keeps states out of the table" {
  var search = search_of("#######\n#. $ .#\n# $   #\n# @   #\n#######")
  expect run(edit search, 1000) is :found(_)
  patterns = search.lookout.book.patterns
  expect patterns.size > 0 and patterns.all(a => patterns.count(b => a == b) == 1)
  for id in 0..search.state_count() {
    expect not patterns.any(pattern => pattern.matches(search.state(u32(id))))
  }
}

test "fewer states fit in the same memory if they have more barrels" {
  expect search_of("#####\n#@$.#\n#####").states_fitting(3200) == 100
  expect search_of("#########\n#@******#\n#*******#\n#*******#\n#########").states_fitting(3200)
    == 80
}

test "a shorter route to a stored state replaces a longer one" (seed: u64) {
  var search = search_of(model.solvable_level(seed, 5, 5, 3))
  while run(edit search, 1_000_000) is :found(_) {}
  for id in 0..search.state_count() {
    (state, pushes) = (search.state(u32(id)), search.states.route(u32(id)).pushes)
    expect search.path_to(u32(id)).size == pushes
    if search.lookout.board.marks.has_all(state.barrels.all()) { continue }  // This isn't expanded.

    search.lookout.board.each_push(state.barrels, search.lookout.board.reach(state), push => {
      if search.lookout.book.patterns.any(pattern => pattern.matches(state.after(push))) { return }
      var key = List<u64>()
      search.packing.pack(search.lookout.board.normalize(state.after(push)), edit key)
      if search.states.find(key) is some(next) {
        expect search.states.route(next).pushes <= pushes + 1
      }
    })
  }
}

test "whenever it stops putting off pushes, it needs as few as the model" (seed: u64, left: u8) {
  drawing = model.with_a_mark_moved(model.solvable_level(seed, 5, 4, 3), seed)
  crowded = search_of("{drawing}\n{"#*****#\n".repeat(4)}#######")
  var search = Search { ..crowded, patience_left: Int(left) % 8 }
  pushes = if run(edit search, 1_000_000) is :found(id) { search.path_to(id).size } else { none }

  expect pushes == model.fewest_pushes(drawing)
}

test "it needs as few pushes as the model, whatever else its lookout is asked" (seed: u64) {
  drawing = model.solvable_level(seed, 5, 4, 3)
  var search = search_of(drawing), ending: Ending? = none
  for other, _ in model.solve_everything(drawing) {
    _ = search.lookout.obstacle_in(search.lookout.board.state(level_of(other).start))
    ending = ending else search.run_until(search.state_count(), 1_000_000)
  }

  some(:found(id)) = ending else panic("a solvable level wasn't solved")
  expect search.path_to(id).size == model.fewest_pushes(drawing)
}
