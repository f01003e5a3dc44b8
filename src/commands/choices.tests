import server/scenarios { CommandResult, run_command }
import /src/main { with_tool }
import ./samples { backstop_and_vault, first_roll, hidden_deadlock, two_rooms, whole_game }

const open_room = "#######\n#     #\n#     #\n#  $. #\n#     #\n#@    #\n#######"

test "choices lists each push from the start, with its verdict" with scenarios {
  expected = """
    Level 2: The vault

    After 0 pushes: 16 to go.
    ########
    #     ##
    # $  o #
    # #  #.#
    #.$$.. #
    #  @#  #
    ########
    - 3,3 to 3,2 by lluuuurrdL: fatal
    - 3,3 to 3,4 by lluuuR: safe, 16 to go
    - 3,6 to 3,4 by lluuuurrddrdrruuL: fatal
    - 3,6 to 3,7 by lluuuurrdrR: fatal, dead square
    - 5,4 to 4,4 by U: best, 15 to go
    - 5,4 to 6,4 by lluuuurrddD: fatal, dead square

    Pushes listed: 1 best, 1 safe, 4 fatal, 0 undecided.
    """
  with_tool(() => {
    expect run_command("choices - --level 2", input: backstop_and_vault)
      == CommandResult { stdout: "{expected}\n" }
  })
}

test "choices walks from where the moves leave the keeper" with scenarios {
  expected = """
    Level 1

    After 1 push: 3 to go.
    #######
    #    .#
    # o   #
    #@  $.#
    #######
    - 3,3 to 3,2 by rruL: fatal, dead square
    - 3,3 to 2,3 by rU: best, 2 to go
    - 3,3 to 3,6 by uR: fatal
    - 3,3 to 4,3 by uurD: fatal
    - 4,5 to 4,4 by rrurrdL: safe, 4 to go
    - 4,5 to 4,6 by rrR: best, 2 to go

    Pushes listed: 2 best, 1 safe, 3 fatal, 0 undecided.
    """
  with_tool(() => {
    expect run_command("choices - rRll", input: first_roll)
      == CommandResult { stdout: "{expected}\n" }
  })
}

test "choices lists no pushes in a hopeless position" with scenarios {
  level = "########\n#      #\n#@o .  #\n#  $  .#\n########"
  expected = """
    Level 1

    After 0 pushes: hopeless.
    ########
    #      #
    #@o .  #
    #  $  .#
    ########

    Pushes listed: 0 best, 0 safe, 0 fatal, 0 undecided.
    """
  with_tool(() => {
    expect run_command("choices -", input: level)
      == CommandResult { exit_code: 1, stdout: "{expected}\n" }
  })
}

test "choices lists no pushes in a solved position" with scenarios {
  block = "After 2 pushes: solved.\n#######\n#  @ *#\n#######"
  totals = "Pushes listed: 0 best, 0 safe, 0 fatal, 0 undecided."
  with_tool(() => {
    expect run_command("choices one rRRl")
      == CommandResult { stdout: "Level 1: Corridor\n\n{block}\n\n{totals}\n" }
  })
}

test "choices exits with 3 if only pushes are undecided" with scenarios {
  // The start takes five states: its own, and one for each push.
  with_tool(() => {
    shown = run_command("choices - --max-states 5", input: open_room)
    expect shown.exit_code == 3 and shown.stdout.contains("After 0 pushes: 1 to go.")
    expect shown.stdout.ends_with("1 best, 1 safe, 0 fatal, 2 undecided.\n")
  })
}

test "a push that solves the level is best, however low the limit" with scenarios {
  level = "#####\n#@$.#\n#####"
  expected = """
    Level 1

    After 0 pushes: 1 to go.
    #####
    #@$.#
    #####
    - 2,3 to 2,4 by R: best, 0 to go

    Pushes listed: 1 best, 0 safe, 0 fatal, 0 undecided.
    """
  with_tool(() => {
    expect run_command("choices - --max-states 1", input: level)
      == CommandResult { stdout: "{expected}\n" }
  })
}

test "a push that solves the level is best even beside undecided ones" with scenarios {
  with_tool(() => {
    shown = run_command("choices - --max-states 2", input: open_room)
    expect shown.exit_code == 3 and shown.stdout.contains("After 0 pushes: 1 to go.")
    expect shown.stdout.contains("- 4,4 to 4,5 by ruuR: best, 0 to go\n")
    expect shown.stdout.ends_with("1 best, 0 safe, 0 fatal, 3 undecided.\n")
  })
}

test "a position whose pushes are all decided is one more than their least" with scenarios {
  level = "######\n#.  .#\n# $@$#\n#    #\n######"
  expected = """
    Level 1

    After 0 pushes: 3 to go.
    ######
    #.  .#
    # $@$#
    #    #
    ######
    - 3,3 to 3,2 by L: best, 2 to go
    - 3,3 to 2,3 by dlU: best, 2 to go
    - 3,3 to 3,4 by dlluR: safe, 4 to go
    - 3,3 to 4,3 by ulD: fatal, dead square
    - 3,5 to 2,5 by drU: best, 2 to go
    - 3,5 to 4,5 by urD: fatal, dead square

    Pushes listed: 3 best, 1 safe, 2 fatal, 0 undecided.
    """
  with_tool(() => {
    expect run_command("choices - --max-states 8", input: level)
      == CommandResult { stdout: "{expected}\n" }
  })
}

test "a position whose pushes are all fatal is hopeless, and lists none" with scenarios {
  level = "#######\n#     #\n# o. @#\n## #  #\n#.$   #\n#######"
  expected = """
    Level 1

    After 0 pushes: hopeless.
    #######
    #     #
    # o. @#
    ## #  #
    #.$   #
    #######

    Pushes listed: 0 best, 0 safe, 0 fatal, 0 undecided.
    """
  with_tool(() => {
    expect run_command("choices - --max-states 3", input: level)
      == CommandResult { exit_code: 1, stdout: "{expected}\n" }
  })
}

test "choices refuses what review does, before it prints anything" with scenarios {
  with_tool(() => {
    for operands in ["one rRRR", "one rx", "two r", "two r -l 3", "x r"] {
      refused = run_command("choices {operands}")
      expect refused == run_command("review {operands}")
      expect refused.exit_code == 2 and refused.stdout.is_empty()
    }
  })
}

test "choices sees a loss that later pushes have hidden, as review does" with scenarios {
  with_tool(() => {
    shown = run_command("choices - ulDlDlddrU --max-states 50", input: hidden_deadlock)
    expect shown.exit_code == 1 and shown.stdout.contains("After 3 pushes: hopeless.")
  })
}

test "choices calls the end of a whole game hopeless if its start is lost" with scenarios {
  expected = """
    Level 1

    After 6 pushes: hopeless.
    ##########
    #       *#
    # $$ $$  #
    # .. ..  #
    #        #
    # $$ $$  #
    # .. ..  #
    #        #
    # ########
    #   .    #
    # #  #.o #
    ##       #
    ## .  #  #
    #    # $##
    #   $@  ##
    #O$oO.   #
    #   o  ..#
    ##########

    Pushes listed: 0 best, 0 safe, 0 fatal, 0 undecided.
    """
  with_tool(() => {
    expect run_command("choices - {whole_game}", input: two_rooms)
      == CommandResult { exit_code: 1, stdout: "{expected}\n" }
  })
}
