import ./helpers { level_of }
import ./limits { Limits }
import ./solver

fn verdict_of(drawing: Str) -> Text {
  level = level_of(drawing)
  verdict(level.cellar, level.start, solver.analyze(level.cellar, level.start, Limits {
    states: 1000,
  }))
}

test "a barrel on a dead square is pointed out" {
  expect verdict_of("#######\n#@$..o#\n#######") == """
    Hopeless: the barrel at row 2, column 6 can't get to any mark.

    position   to blame
    #######    #######
    #@$..o#    #  ..o#
    #######    #######
    """
}

test "a deadlock is drawn with the floor that the keeper is shut out of" {
  expect verdict_of("#######\n#.@$  #\n#######") == """
    Hopeless: this arrangement can never be cleared.

    position   to blame
    #######    #######
    #.@$  #    #. $~~#
    #######    #######
    """
}

test "barrels that need the same mark are hopeless without a search" {
  expect verdict_of("########\n# $ $ .#\n#@  .  #\n########")
    == "Hopeless: the barrels can't each get to a different mark."
}

test "a title can't send codes to the terminal" {
  expect not heading(1, level_of("; a\u{1b}[2J\n###\n#@#\n###")).contains("\u{1b}")
}
