import ./helpers { drawing_of, level_of }
import ./model
import ./notation

fn letters_in(drawing: Str) -> List<Text> {
  level = level_of(drawing)
  list(level.cellar, level.start).map(push => notation.format(push.moves))
}

test "pushes are in order of row, column and direction" {
  expect letters_in("#######\n#..#  #\n#   o #\n# $ @ #\n# #   #\n#######")
    == ["ruL", "U", "luR", "ruulD", "lL", "lulldR"]
}

test "a push isn't listed if the keeper can't get behind the barrel" {
  expect letters_in("#######\n#@$ ..#\n####$##\n#### ##\n#######") == ["R"]
  expect letters_in("#######\n#@$$..#\n#######") == []
}

test "the model's pushes are each listed once, with the moves that solve would print" (seed: u64) {
  drawing = model.solvable_level(seed, 6, 5, each(1, 4, 9))
  level = level_of(drawing)
  (cellar, start) = (level.cellar, level.start)
  pushes = list(cellar, start)
  expect pushes.map(push => drawing_of(cellar, push.made_in(cellar, start))).sorted()
    == model.after_each_push(drawing).sorted()
  expect pushes.map(push => (push.from.row, push.from.column, Int(push.direction))).is_sorted()

  for push in pushes {
    next = push.made_in(cellar, start)
    expect model.after_moves(drawing, notation.format(push.moves)) == drawing_of(cellar, next)
    expect push.moves == walking.moves_through(cellar, start, [next])
    expect next.keeper == push.from
    expect next.barrels.keys().filter(point => not start.barrels.has(point)) == [push.to]
  }
}
