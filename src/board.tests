import ./helpers { drawing_of, level_of }
import ./model

test "the pushes are those that the model finds" (seed: u64) {
  drawing = model.solvable_level(seed, 13, 11, 25)
  level = level_of(drawing)
  board = Board<3>(level.cellar)
  state = board.state(level.start)
  var results = List<Text>()
  board.each_push(state.barrels, board.reach(state), push => {
    next = state.after(push)
    results.push(drawing_of(level.cellar, board.position(next)))
  })

  expect results.sorted() == model.after_each_push(drawing).sorted()
}

test "two states become equal exactly when a walk joins them" (seed: u64) {
  drawing = model.solvable_level(seed, 9, 8, 22)
  level = level_of(drawing)
  board = Board<2>(level.cellar)
  state = board.state(level.start)
  walks = Set.of(model.after_each_walk(drawing))
  board.floor.without(state.barrels.all()).each(keeper => {
    other = State { ..state, keeper }
    is_a_walk_away = walks.has(drawing_of(level.cellar, board.position(other)))
    expect (board.normalize(other) == board.normalize(state)) == is_a_walk_away
  })
}

test "the short flood after a push agrees with a full one" (seed: u64) {
  // The first of these fills its two words to the last bit.
  (width, height) = each((42, 3), (10, 11))
  level = level_of(model.solvable_level(seed, width, height, 16))
  board = Board<2>(level.cellar)
  state = board.state(level.start)
  reach = board.reach(state)
  chokepoints = reach.chokepoints(board.layout.stride)
  board.each_push(state.barrels, reach, push => {
    next = state.after(push)
    expect board.normalize_after(next, reach, chokepoints) == board.normalize(next)
  })
}
