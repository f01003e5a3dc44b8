import server/scenarios { CommandResult, run_command }
import /src/main { refusal, with_tool }
import ./samples { backstop_and_vault, first_roll }

test "--along follows the first best push of each block" with scenarios {
  expected = """
    Level 1: The backstop

    After 0 pushes: 2 to go.
    #########
    #@o  .. #
    #     $ #
    #       #
    #########
    - 2,3 to 2,2 by drruL: fatal, dead square
    - 2,3 to 2,8 by R: fatal, dead square
    - 3,7 to 3,6 by ddrrrrrruL: safe, 3 to go
    > 3,7 to 2,7 by ddrrrrrU: best, 1 to go
    - 3,7 to 3,8 by drrrrR: fatal, dead square
    - 3,7 to 4,7 by drrrrurD: fatal, dead square

    After 1 push: 1 to go.
    #########
    # o  .* #
    #     @ #
    #       #
    #########
    - 2,3 to 2,2 by lullL: fatal, dead square
    > 2,3 to 2,6 by llllluR: best, 0 to go
    - 2,7 to 2,6 by ruL: safe, 2 to go
    - 2,7 to 2,8 by luR: fatal, dead square

    After 2 pushes: solved.
    #########
    # @  O* #
    #       #
    #       #
    #########

    Pushes listed: 2 best, 2 safe, 6 fatal, 0 undecided.
    Line: ddrrrrrUllllluR
    """
  with_tool(() => {
    expect run_command("choices - --level 1 --along", input: backstop_and_vault)
      == CommandResult { stdout: "{expected}\n" }
  })
}

test "--along follows the pushes of the moves first, and ignores their walking" with scenarios {
  expected = """
    Level 1

    After 0 pushes: 4 to go.
    #######
    #    .#
    # o   #
    #@ $ .#
    #######
    - 3,3 to 3,2 by uurrdL: fatal, dead square
    - 3,3 to 2,3 by rU: best, 3 to go
    > 3,3 to 3,6 by uR: best, 3 to go
    - 3,3 to 4,3 by uurD: fatal
    - 4,4 to 4,3 by uurrdrdL: safe, 5 to go
    - 4,4 to 4,5 by rR: best, 3 to go

    After 1 push: 3 to go.
    #######
    #    .#
    # @  o#
    #  $ .#
    #######
    > 3,6 to 2,6 by rrdrU: best, 2 to go
    - 3,6 to 4,6 by rrurD: fatal
    - 4,4 to 4,3 by rrdL: safe, 4 to go
    - 4,4 to 4,5 by dR: fatal

    After 2 pushes: 2 to go.
    #######
    #    O#
    #    @#
    #  $ .#
    #######
    - 4,4 to 4,3 by dlL: safe, 3 to go
    > 4,4 to 4,5 by llldR: best, 1 to go

    After 3 pushes: 1 to go.
    #######
    #    O#
    #     #
    #  @$.#
    #######
    - 4,5 to 4,4 by urrdL: safe, 2 to go
    > 4,5 to 4,6 by R: best, 0 to go

    After 4 pushes: solved.
    #######
    #    O#
    #     #
    #   @*#
    #######

    Pushes listed: 6 best, 4 safe, 4 fatal, 0 undecided.
    Line: uRrrdrUllldRR
    """
  with_tool(() => {
    expect run_command("choices - uRdl --along", input: first_roll)
      == CommandResult { stdout: "{expected}\n" }
  })
}

test "--along stops at a hopeless position, even with moves left" with scenarios {
  expected = """
    Level 1

    After 0 pushes: 4 to go.
    #######
    #    .#
    # o   #
    #@ $ .#
    #######
    - 3,3 to 3,2 by uurrdL: fatal, dead square
    - 3,3 to 2,3 by rU: best, 3 to go
    - 3,3 to 3,6 by uR: best, 3 to go
    - 3,3 to 4,3 by uurD: fatal
    - 4,4 to 4,3 by uurrdrdL: safe, 5 to go
    > 4,4 to 4,5 by rR: best, 3 to go

    After 1 push: 3 to go.
    #######
    #    .#
    # o   #
    #  @$.#
    #######
    - 3,3 to 3,2 by uL: fatal, dead square
    - 3,3 to 2,3 by lU: best, 2 to go
    > 3,3 to 3,6 by lluR: fatal
    - 3,3 to 4,3 by uulD: fatal
    - 4,5 to 4,4 by urrdL: safe, 4 to go
    - 4,5 to 4,6 by R: best, 2 to go

    After 2 pushes: hopeless.
    #######
    #    .#
    # @  o#
    #   $.#
    #######

    Pushes listed: 5 best, 2 safe, 5 fatal, 0 undecided.
    Line: rRlluR
    """
  with_tool(() => {
    expect run_command("choices - rRudlluRdrR --along", input: first_roll)
      == CommandResult { exit_code: 1, stdout: "{expected}\n" }
  })
}

test "--along stops where no push is best, and dead squares need no search" with scenarios {
  level = "#########\n#       #\n#       #\n# $@   .#\n#       #\n#########"
  expected = """
    Level 1

    After 0 pushes: undecided.
    #########
    #       #
    #       #
    # $@   .#
    #       #
    #########
    - 4,3 to 4,2 by L: fatal, dead square
    - 4,3 to 3,3 by dlU: undecided
    - 4,3 to 4,4 by dlluR: undecided
    - 4,3 to 5,3 by ulD: fatal, dead square

    Pushes listed: 0 best, 0 safe, 2 fatal, 2 undecided.
    """
  with_tool(() => {
    expect run_command("choices - --max-states 1 --along", input: level)
      == CommandResult { exit_code: 3, stdout: "{expected}\n" }
  })
}

test "--along goes on from a block that its pushes settle, after an undecided push" with scenarios {
  level = "######\n#@$ .#\n######"
  expected = """
    Level 1

    After 0 pushes: undecided.
    ######
    #@$ .#
    ######
    > 2,3 to 2,4 by R: undecided

    After 1 push: 1 to go.
    ######
    # @$.#
    ######
    > 2,4 to 2,5 by R: best, 0 to go

    After 2 pushes: solved.
    ######
    #  @*#
    ######

    Pushes listed: 1 best, 0 safe, 0 fatal, 1 undecided.
    Line: RR
    """
  with_tool(() => {
    expect run_command("choices - R --along --max-states 1", input: level)
      == CommandResult { exit_code: 3, stdout: "{expected}\n" }
  })
}

test "--along stops at a solved position, even with moves left" with scenarios {
  level = "#######\n#@$.  #\n#######"
  with_tool(() => {
    shown = run_command("choices - RRR --along", input: level)
    expect shown == run_command("choices - --along", input: level)
    expect shown.exit_code == 0 and shown.stdout.ends_with("0 undecided.\nLine: R\n")
  })
}

test "--along refuses an illegal move, even past where it would stop" with scenarios {
  with_tool(() => {
    expect run_command("choices - uRU --along", input: first_roll)
      == refusal("move 3: there's no barrel to push")
    expect run_command("choices one rRRR --along")
      == refusal("move 4: the barrel has no room to move")
  })
}
