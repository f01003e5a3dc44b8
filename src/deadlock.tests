import ./bound { Bound }
import ./helpers { level_of }
import ./model

// Returns how many barrels are in the pattern that's found among those that `choose` keeps.
fn pattern_size(drawing: Str, choose: fn(Barrels<1>) -> Squares<1>) -> Int? {
  level = level_of(drawing)
  board = Board<1>(level.cellar)
  state = board.state(level.start)
  suspect = State { ..state, barrels: state.barrels.within(choose(state.barrels)) }
  var prover = Prover.new(board, Bound.new(board).live)
  prover.find_pattern(suspect)?.barrels.all().count()
}

test "two barrels side by side at a wall are a pattern, and a bystander is left out" {
  drawing = """
    ########
    #. $o .#
    #    $ #
    #@    .#
    ########
    """
  expect pattern_size(drawing, barrels => barrels.all()) == 2
}

test "barrels that are stuck on marks aren't a pattern" {
  expect pattern_size("######\n# *O #\n#@   #\n######", barrels => barrels.all()) is none
}

test "a lying barrel isn't a pattern if another barrel could stop it on a mark" {
  expect pattern_size("########\n#@o .* #\n########", barrels => barrels.lying) is none
}

test "a pattern can depend on the keeper's side" {
  expect pattern_size("#######\n#.@$  #\n#######", barrels => barrels.all()) == 1
  expect pattern_size("#######\n#. $@ #\n#######", barrels => barrels.all()) is none
}

test "no part of a position that the model can solve is proved hopeless" (seed: u64) {
  drawing = model.solvable_level(seed, 4, 4, 4)
  board = Board<1>(level_of(drawing).cellar)
  var prover = Prover.new(board, Bound.new(board).live)
  for position, fewest in model.solve_everything(drawing) {
    if fewest is none { continue }

    state = board.state(level_of(position).start)
    all = state.barrels.all().words[0]
    var part = all
    while part != 0 {
      suspect = State { ..state, barrels: state.barrels.within(Squares { words: [part] }) }
      expect prover.find_pattern(suspect) is none
      part = (part - 1) & all
    }
  }
}

test "a pattern matches only its own kinds of barrel, with the keeper on its side" {
  level = level_of("#######\n#.@$  #\n#######")
  board = Board<1>(level.cellar)
  var prover = Prover.new(board, Bound.new(board).live)
  pattern = prover.find_pattern(board.state(level.start)) else panic("no pattern was found")
  (row, is_match) =
    each(("+ $  ", true), ("+.$ o", true), (". $@ ", false), (".@o  ", false), (".@ $ ", false))
  expect pattern.matches(board.state(level_of("#######\n#{row}#\n#######").start)) == is_match
}

test "a map of live squares is refused if it leaves one out" (seed: u64) {
  board = Board<1>(level_of(model.solvable_level(seed, 6, 6, 3)).cellar)
  live = Bound.new(board).live
  expect has_every_live_square(board, live)
  live.each(square => {
    expect not has_every_live_square(board, live.without(Squares.only<1>(square)))
  })
}
