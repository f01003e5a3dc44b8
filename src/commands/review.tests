import server/scenarios { CommandResult, run_command }
import /src/main { refusal, with_tool }
import ./samples { first_roll, hidden_deadlock, losing_start, two_rooms, whole_game }

test "review names the fatal push, and a way to avoid it" with scenarios {
  level = "#######\n#@$ . #\n#######"
  blame = """
    Hopeless: the barrel at row 2, column 6 can't get to any mark.

    position   to blame
    #######    #######
    #   +$#    #   .$#
    #######    #######
    """
  mended = "This keeps the pushes before it, and solves the level:\nRR"
  with_tool(() => {
    expect run_command("review - RRlrRl", input: level) == CommandResult {
      exit_code: 1,
      stdout: "Level 1\nThe level is lost at push 3 (move 5).\n{blame}\n\n{mended}\n",
    }
  })
}

test "review doesn't blame a push unless the level could be solved before it" with scenarios {
  with_tool(() => {
    expect run_command("review two R -l 2").stdout
      == "Level 2\nFrom the start:\nHopeless: every way on was tried (1 state).\n"
    level = "########\n#  @   #\n#  $ . #\n#      #\n########"
    expect run_command("review - D --max-states 1", input: level).stdout
      .contains("lost by push 1 (move 1), and perhaps sooner")
  })
}

test "review still finds the lost push after its deadlock has been pushed apart" with scenarios {
  with_tool(() => {
    lost = run_command("review - ulDlD --max-states 50", input: hidden_deadlock)
    expect lost.exit_code == 1 and lost.stdout.contains("lost by push 2 (move 5)")
    expect run_command("review - ulDlDlddrU --max-states 50", input: hidden_deadlock) == lost
  })
}

test "review of a whole game finds the loss that it finds in the game's start" with scenarios {
  expected = """
    Level 1
    The level is lost by push 3 (move 21), and perhaps sooner. The search of the position before it reached --max-states.
    Hopeless: this arrangement can never be cleared.

    position     to blame
    ##########   ##########
    #       *#   #       .#
    # $$ $$  #   #        #
    # .. ..  #   # .. ..  #
    #        #   #        #
    # $$ $$  #   #        #
    # .. ..  #   # .. ..  #
    #        #   #        #
    # ########   # ########
    #   .    #   #   .    #
    # # @#.o #   # #  #.  #
    ##       #   ##       #
    ## .  #  #   ## .  #  #
    #    #  ##   #    #  ##
    #    $ $##   #       ##
    #O$o.O   #   #O$o..   #
    #   o  ..#   #~~~o  ..#
    ##########   ##########
    """
  with_tool(() => {
    expect run_command("review - {whole_game} --max-states 1", input: two_rooms)
      == CommandResult { exit_code: 1, stdout: "{expected}\n" }

    // The second game ends by rolling a barrel into a corner.
    lost = run_command("review - {losing_start} --max-states 3000", input: two_rooms)
    expect lost.exit_code == 1 and lost.stdout.contains("lost by push 3 (move 21)")
    for moves in [whole_game, "{whole_game}ddL"] {
      expect run_command("review - {moves} --max-states 3000", input: two_rooms) == lost
    }
  })
}

test "review finishes a line that can still be won, from where the keeper stands" with scenarios {
  with_tool(() => {
    rest = "After these moves:\nSolved in 1 push and 2 moves (2 states):\nrR\n"
    expect run_command("review one rRl") == CommandResult { stdout: "Level 1: Corridor\n{rest}" }
  })
}

test "review refuses moves that can't be played" with scenarios {
  with_tool(() => {
    expect run_command("review one rRRR") == refusal("move 4: the barrel has no room to move")
    expect run_command("review one rx")
      == refusal("'x' isn't a move: write l, u, r or d, and a capital to push")
    expect run_command("review two r")
      == refusal("the file has several levels, so choose one with --level")
  })
}

test "review mends a line that went on after its fatal push" with scenarios {
  expected = """
    Level 1: First roll
    The level is lost at push 2 (move 6).
    Hopeless: this arrangement can never be cleared.

    position   to blame
    #######    #######
    #    .#    #    .#
    # @  o#    #    o#
    #   $.#    #   $~#
    #######    #######

    This keeps the pushes before it, and solves the level:
    rRRllUluR
    """
  with_tool(() => {
    expect run_command("review - rRlluRdrR", input: "; First roll\n{first_roll}\n")
      == CommandResult { exit_code: 1, stdout: "{expected}\n" }
  })
}

test "review ignores spaces in the moves" with scenarios {
  expected = """
    Level 1: First roll
    After these moves:
    Solved in 3 pushes and 9 moves (6 states):
    rrRllUluR
    """
  with_tool(() => {
    expect run_command("review - 'r R l l'", input: "; First roll\n{first_roll}\n")
      == CommandResult { stdout: "{expected}\n" }
  })
}
