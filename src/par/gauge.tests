import random
import /src/helpers { level_of }
import /src/model

fn gauge_of(drawing: Str) -> Gauge<4> {
  level = level_of(drawing)
  Gauge.new(Board<4>(level.cellar), level.cellar, level.start)
}

test "neither kind of gauge rules out a state or a push of a known solution" (seed: u64) {
  var rng = random.new(seed)
  barrel_count = each(1, 2, 7, 16, 17)
  start = model.random_room(edit rng, 9, 8, barrel_count)
  line = model.winning_line(edit rng, start, 30)
  board = Board<4>(level_of(line[0]).cellar)
  states = line.map(drawing => board.state(level_of(drawing).start))
  var gauge = gauge_of(line[0])
  expect (gauge is :charted(_)) == (2 <= barrel_count <= 16)
  for done in 0..states.size - 1 {
    (state, left) = (states[done], states.size - 1 - done)
    expect gauge.allows(board.normalize(state), left)

    var made = List<Push>()
    board.each_push(state.barrels, board.reach(state), push => {
      if state.after(push) == states[done + 1] { made.push(push) }
    })

    expect made.size == 1 and gauge.allows_push(made[0], left)
  }
}

test "a charted gauge knows that a roll has to wait for its backstop" {
  drawing = "#########\n#       #\n#@o  .  #\n#       #\n#     . #\n#     $ #\n#       #\n#########"
  level = level_of(drawing)
  board = Board<4>(level.cellar)
  var plain = Gauge.plain(Bound.new(board)), charted = gauge_of(drawing)
  expect plain.allows(board.state(level.start), 2)
  expect not charted.allows(board.state(level.start), 2)
  expect model.par(drawing)?.0 == 6 and charted.allows(board.state(level.start), 6)
}
