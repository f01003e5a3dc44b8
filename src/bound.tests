import random
import ./helpers { level_of }
import ./model

fn bound_of(drawing: Str) -> Int? {
  level = level_of(drawing)
  board = Board<1>(level.cellar)
  var bound = Bound.new(board)
  bound.measure(board.state(level.start).barrels)
}

test "an upright barrel needs a push for each square, and a lying one for each roll" {
  expect bound_of("########\n#@$  . #\n########") == 3
  expect bound_of("########\n#@o  . #\n########") == 1
  expect bound_of("########\n#@ O * #\n########") == 0
}

test "there's no bound if the barrels can't each get to a different mark" {
  expect bound_of("######\n#$@ .#\n######") is none
  expect bound_of("########\n# $ $ .#\n#@  .  #\n########") is none
}

test "a push lowers the bound by at most one, and the quick measure agrees" (seed: u64) {
  level = level_of(model.solvable_level(seed, 7, 7, 6))
  board = Board<1>(level.cellar)
  state = board.state(level.start)
  var bound = Bound.new(board), afresh = Bound.new(board)
  before = bound.measure(state.barrels) else panic("a solvable level has no bound")
  board.each_push(state.barrels, board.reach(state), push => {
    after = bound.measure_after(push)
    expect after == afresh.measure(state.barrels.after(push))
    if after is some(pushes) { expect pushes >= before - 1 and bound.live.has(push.to) }
  })
}

test "what was measured earlier changes no answer" (seed: u64, order: List<u8>) {
  var rng = random.new(seed)
  start = model.random_room(edit rng, 7, 7, 6)
  line = model.winning_line(edit rng, start, 3)
  board = Board<1>(level_of(line[0]).cellar)
  var used = Bound.new(board)
  for at in order {
    state = board.state(level_of(line[Int(at) % line.size]).start)
    var fresh = Bound.new(board)
    expect used.measure(state.barrels) == fresh.measure(state.barrels)
    expect used.idle_barrels(state.barrels) == fresh.idle_barrels(state.barrels)
    board.each_push(state.barrels, board.reach(state), push => {
      expect used.measure_after(push) == fresh.measure_after(push)
    })
  }
}

test "no push of an idle barrel lowers the bound, and if none rolls, each raises it" (seed: u64) {
  drawing = model.solvable_level(seed, 7, 7, 9)
  level = level_of(each(drawing, drawing.replace("o", "$").replace("O", "*")))
  board = Board<1>(level.cellar)
  state = board.state(level.start)
  var bound = Bound.new(board)
  before = bound.measure(state.barrels) else panic("a solvable level has no bound")
  idle = bound.idle_barrels(state.barrels)
  expect state.barrels.within(board.marks).all().has_all(idle)
  board.each_push(state.barrels, board.reach(state), push => {
    if idle.has(push.from) and bound.measure_after(push) is some(after) {
      expect after >= before + Int(state.barrels.lying.is_empty())
    }
  })
}

test "a row leads back to its square" (square: u16, kind: Kind, mark_count: u16) {
  count = Int(mark_count) + 1
  expect square_of(row(square, kind, count), count) == square
}
