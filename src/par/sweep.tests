import /src/helpers { drawing_of, level_of }
import /src/model

// Returns the sweep after its last push, with no limit on its moves.
fn swept(drawing: Str, share: Int) -> Sweep<1> {
  level = level_of(drawing)
  board = Board<1>(level.cellar)
  gauge = Gauge.new(board, level.cellar, level.start)
  var sweep = Sweep { ..Sweep.new(board, board.state(level.start), gauge, none), share }
  for pushes in reverse 1..=(model.fewest_pushes(drawing) else panic("it's hopeless")) {
    if not sweep.advance(Budget { pushes, moves: Int.max_value() }) { panic("too many states") }
  }

  sweep
}

test "how a layer is shared among the expanders changes nothing" (seed: u64) {
  drawing = model.solvable_level(seed, 5, 4, 4)
  (whole, split) = (swept(drawing, 1_000_000), swept(drawing, each(1, 3)))
  expect split.layers == whole.layers and split.best_path() == whole.best_path()
}

test "no two stored states are only a walk apart" (seed: u64) {
  drawing = model.solvable_level(seed, 5, 4, 4)
  cellar = level_of(drawing).cellar
  (board, sweep) = (Board<1>(cellar), swept(drawing, 1))
  var covered = Set<Text>()
  for id in 0..sweep.states.size {
    stored = drawing_of(cellar, board.position(sweep.packing.unpack<1>(sweep.states.key(u32(id)))))
    expect not covered.has(stored)
    covered.extend(model.after_each_walk(stored))
  }
}

test "it holds no more than its memory allows, and that changes no par" (seed: u64, room: u16) {
  drawing = model.solvable_level(seed, 5, 4, 4)
  (level, whole) = (level_of(drawing), swept(drawing, 1))
  board = Board<1>(level.cellar)
  gauge = Gauge.new(board, level.cellar, level.start)
  max_bytes = Int(room) % 3000
  var sweep = Sweep { ..Sweep.new(board, board.state(level.start), gauge, none), max_bytes }
  for pushes in reverse 1..whole.layers.size {
    if not sweep.advance(Budget { pushes, moves: Int.max_value() }) { return }

    // Here, a state and an arrival each take two words.
    expect 16 * (sweep.states.size + sweep.layers.sum(layer => layer.size)) <= max_bytes
  }

  expect sweep.layers == whole.layers
}

test "a limit of states lifts the one on memory" {
  level = level_of("#####\n#@$.#\n#####")
  board = Board<1>(level.cellar)
  (start, gauge) = (board.state(level.start), Gauge.new(board, level.cellar, level.start))
  expect Sweep.new(board, start, gauge, none).max_bytes is not none
  expect Sweep.new(board, start, gauge, 25_000_000).max_bytes is none
}
