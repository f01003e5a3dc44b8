// These tests run the real main on a simulated machine.
import server/scenarios { CommandResult, run_command }

const corridor = "; Corridor\n#######\n#@ $ .#\n#######\n"
const overshoot = "#######\n#@o . #\n#######\n"

fn with_tool(scene: fn()) {
  scenarios.run(
    main,
    autostart: false,
    files: [("one", corridor), ("two", "{corridor}\n{overshoot}")],
    scene,
  )
}

fn refusal(message: Str) -> CommandResult {
  CommandResult { exit_code: 2, stderr: "cellar: {message}\n" }
}

const solved = "Level 1: Corridor\nSolved in 2 pushes and 3 moves (3 states):\nrRR\n"

test "solve reports each level, and its exit code is the worst" with scenarios {
  with_tool(() => {
    hopeless = "Level 2\nHopeless: every way on was tried (1 state).\n"
    expect run_command("solve one") == CommandResult { stdout: solved }
    expect run_command("solve -", input: corridor) == CommandResult { stdout: solved }
    expect run_command("solve two")
      == CommandResult { exit_code: 1, stdout: "{solved}\n{hopeless}" }
    expect run_command("solve two --level 2") == CommandResult { exit_code: 1, stdout: hopeless }
    expect run_command("solve one --max-states 2") == CommandResult {
      exit_code: 3,
      stdout: "Level 1: Corridor\nUndecided: stopped at 2 states. Try a higher --max-states.\n",
    }
  })
}

test "a file of more than one batch is reported in order" with scenarios {
  reports = List.filled_by(batch_size + 1, i => solved.replace("Level 1", "Level {i + 1}"))
  with_tool(() => {
    expect run_command("solve -", input: corridor.repeat(reports.size))
      == CommandResult { stdout: reports.join("\n") }
  })
}

test "--steps draws each push" with scenarios {
  drawings = """
    start     1. rR     2. R
    #######   #######   #######
    #@ $ .#   #  @$.#   #   @*#
    #######   #######   #######
    """
  with_tool(() => {
    expect run_command("solve one --steps") == CommandResult { stdout: "{solved}\n{drawings}\n" }
  })
}

test "bad input is refused before any level is solved" with scenarios {
  with_tool(() => {
    expect run_command("solve x") == refusal("\"x\": no such file or folder")
    expect run_command("solve -", input: "; nothing\n") == refusal("the file has no levels")
    expect run_command("solve two -l 3") == refusal("the file has no level 3")
    expect run_command("solve -", input: "{corridor}\n#@#")
      == refusal("line 6, column 2: the floor isn't walled in")
    expect run_command("solve one --max-states 0").exit_code == 2
  })
}

test "the help says how much memory a search may take" with scenarios {
  with_tool(() => {
    expect run_command("--help").stdout.contains("a search may take about 1.5 GB")
  })
}

test "traps draws the dead squares and the soonest patterns" with scenarios {
  level = "#######\n#. $ .#\n# o   #\n# @   #\n#######"
  expected = """
    Level 1
    Solved in 4 pushes and 12 moves (9 states):
    luRdrrrUluLL

    A barrel on an x can never get to a mark.

    #######
    #.   .#
    #     #
    #xxxxx#
    #######

    The search met 3 traps.

    Trap 1, 1 push in, met 1 time: U
    position   to blame
    #######    #######
    #.o$ .#    #.o$ .#
    # @   #    #     #
    #     #    #     #
    #######    #######
    """
  with_tool(() => {
    expect run_command("traps - --top 1", input: level) == CommandResult { stdout: "{expected}\n" }
  })
}

test "review names the fatal push, and a way to avoid it" with scenarios {
  level = "#######\n#@$ . #\n#######"
  blame = """
    Hopeless: the barrel at row 2, column 6 can't get to any mark.

    position   to blame
    #######    #######
    #   +$#    #   .$#
    #######    #######
    """
  mended = "This keeps the pushes before it, and solves the level:\nRR"
  with_tool(() => {
    expect run_command("review - RRlrRl", input: level) == CommandResult {
      exit_code: 1,
      stdout: "Level 1\nThe level is lost at push 3 (move 5).\n{blame}\n\n{mended}\n",
    }
  })
}

test "review doesn't blame a push unless the level could be solved before it" with scenarios {
  with_tool(() => {
    expect run_command("review two R -l 2").stdout
      == "Level 2\nFrom the start:\nHopeless: every way on was tried (1 state).\n"
    level = "########\n#  @   #\n#  $ . #\n#      #\n########"
    expect run_command("review - D --max-states 1", input: level).stdout
      .contains("lost by push 1 (move 1), and perhaps sooner")
  })
}

const hidden_deadlock = """
  #########
  #    #  #
  #     $@#
  # .#.$.##
  ##    # #
  ##*$    #
  #    #  #
  #########
  """

test "review still finds the lost push after its deadlock has been pushed apart" with scenarios {
  with_tool(() => {
    lost = run_command("review - ulDlD --max-states 50", input: hidden_deadlock)
    expect lost.exit_code == 1 and lost.stdout.contains("lost by push 2 (move 5)")
    expect run_command("review - ulDlDlddrU --max-states 50", input: hidden_deadlock) == lost
  })
}

// The third push shuts in four barrels, though no pattern shows around the one that moved. The top
// room has too many ways to play for a search to try them all.
const two_rooms = """
  ##########
  #       *#
  # $$ $$  #
  # .. ..  #
  #        #
  # $$ $$  #
  # .. ..  #
  #        #
  # ########
  #   .    #
  # # o#.o #
  ##       #
  ## .  #  #
  #    #  ##
  #   $@$ ##
  #O$o.O   #
  #      ..#
  ##########
  """

const losing_start = "RuruulllldddRluuuuurD"
const whole_game = "{losing_start}drrrddlddLrrUlL"

test "review of a whole game finds the loss that it finds in the game's start" with scenarios {
  expected = """
    Level 1
    The level is lost by push 3 (move 21), and perhaps sooner. The search of the position before it reached --max-states.
    Hopeless: this arrangement can never be cleared.

    position     to blame
    ##########   ##########
    #       *#   #       .#
    # $$ $$  #   #        #
    # .. ..  #   # .. ..  #
    #        #   #        #
    # $$ $$  #   #        #
    # .. ..  #   # .. ..  #
    #        #   #        #
    # ########   # ########
    #   .    #   #   .    #
    # # @#.o #   # #  #.  #
    ##       #   ##       #
    ## .  #  #   ## .  #  #
    #    #  ##   #    #  ##
    #    $ $##   #       ##
    #O$o.O   #   #O$o..   #
    #   o  ..#   #~~~o  ..#
    ##########   ##########
    """
  with_tool(() => {
    expect run_command("review - {whole_game} --max-states 1", input: two_rooms)
      == CommandResult { exit_code: 1, stdout: "{expected}\n" }

    // The second game ends by rolling a barrel into a corner.
    lost = run_command("review - {losing_start} --max-states 3000", input: two_rooms)
    expect lost.exit_code == 1 and lost.stdout.contains("lost by push 3 (move 21)")
    for moves in [whole_game, "{whole_game}ddL"] {
      expect run_command("review - {moves} --max-states 3000", input: two_rooms) == lost
    }
  })
}

test "review finishes a line that can still be won, from where the keeper stands" with scenarios {
  with_tool(() => {
    rest = "After these moves:\nSolved in 1 push and 2 moves (2 states):\nrR\n"
    expect run_command("review one rRl") == CommandResult { stdout: "Level 1: Corridor\n{rest}" }
  })
}

test "review refuses moves that can't be played" with scenarios {
  with_tool(() => {
    expect run_command("review one rRRR") == refusal("move 4: the barrel has no room to move")
    expect run_command("review one rx")
      == refusal("'x' isn't a move: write l, u, r or d, and a capital to push")
    expect run_command("review two r")
      == refusal("the file has several levels, so choose one with --level")
  })
}

const backstop_and_vault = """
  ; The backstop
  #########
  #@o  .. #
  #     $ #
  #       #
  #########

  ; The vault
  ########
  #     ##
  # $  o #
  # #  #.#
  #.$$.. #
  #  @#  #
  ########
  """

const two_barrels = "#######\n#    .#\n# o   #\n#@ $ .#\n#######"

test "choices lists each push from the start, with its verdict" with scenarios {
  expected = """
    Level 2: The vault

    After 0 pushes: 16 to go.
    ########
    #     ##
    # $  o #
    # #  #.#
    #.$$.. #
    #  @#  #
    ########
    - 3,3 to 3,2 by lluuuurrdL: fatal
    - 3,3 to 3,4 by lluuuR: safe, 16 to go
    - 3,6 to 3,4 by lluuuurrddrdrruuL: fatal
    - 3,6 to 3,7 by lluuuurrdrR: fatal, dead square
    - 5,4 to 4,4 by U: best, 15 to go
    - 5,4 to 6,4 by lluuuurrddD: fatal, dead square

    Pushes listed: 1 best, 1 safe, 4 fatal, 0 undecided.
    """
  with_tool(() => {
    expect run_command("choices - --level 2", input: backstop_and_vault)
      == CommandResult { stdout: "{expected}\n" }
  })
}

test "choices walks from where the moves leave the keeper" with scenarios {
  expected = """
    Level 1

    After 1 push: 3 to go.
    #######
    #    .#
    # o   #
    #@  $.#
    #######
    - 3,3 to 3,2 by rruL: fatal, dead square
    - 3,3 to 2,3 by rU: best, 2 to go
    - 3,3 to 3,6 by uR: fatal
    - 3,3 to 4,3 by uurD: fatal
    - 4,5 to 4,4 by rrurrdL: safe, 4 to go
    - 4,5 to 4,6 by rrR: best, 2 to go

    Pushes listed: 2 best, 1 safe, 3 fatal, 0 undecided.
    """
  with_tool(() => {
    expect run_command("choices - rRll", input: two_barrels)
      == CommandResult { stdout: "{expected}\n" }
  })
}

test "choices lists no pushes in a hopeless position" with scenarios {
  level = "########\n#      #\n#@o .  #\n#  $  .#\n########"
  expected = """
    Level 1

    After 0 pushes: hopeless.
    ########
    #      #
    #@o .  #
    #  $  .#
    ########

    Pushes listed: 0 best, 0 safe, 0 fatal, 0 undecided.
    """
  with_tool(() => {
    expect run_command("choices -", input: level)
      == CommandResult { exit_code: 1, stdout: "{expected}\n" }
  })
}

test "choices lists no pushes in a solved position" with scenarios {
  block = "After 2 pushes: solved.\n#######\n#  @ *#\n#######"
  totals = "Pushes listed: 0 best, 0 safe, 0 fatal, 0 undecided."
  with_tool(() => {
    expect run_command("choices one rRRl")
      == CommandResult { stdout: "Level 1: Corridor\n\n{block}\n\n{totals}\n" }
  })
}

test "choices exits with 3 if only pushes are undecided" with scenarios {
  // The start takes five states: its own, and one for each push.
  level = "#######\n#     #\n#     #\n#  $. #\n#     #\n#@    #\n#######"
  with_tool(() => {
    shown = run_command("choices - --max-states 5", input: level)
    expect shown.exit_code == 3 and shown.stdout.contains("After 0 pushes: 1 to go.")
    expect shown.stdout.ends_with("1 best, 1 safe, 0 fatal, 2 undecided.\n")
  })
}

test "a push that solves the level is best, however low the limit" with scenarios {
  level = "#####\n#@$.#\n#####"
  expected = """
    Level 1

    After 0 pushes: 1 to go.
    #####
    #@$.#
    #####
    - 2,3 to 2,4 by R: best, 0 to go

    Pushes listed: 1 best, 0 safe, 0 fatal, 0 undecided.
    """
  with_tool(() => {
    expect run_command("choices - --max-states 1", input: level)
      == CommandResult { stdout: "{expected}\n" }
  })
}

test "a push that solves the level is best even beside undecided ones" with scenarios {
  level = "#######\n#     #\n#     #\n#  $. #\n#     #\n#@    #\n#######"
  with_tool(() => {
    shown = run_command("choices - --max-states 2", input: level)
    expect shown.exit_code == 3 and shown.stdout.contains("After 0 pushes: 1 to go.")
    expect shown.stdout.contains("- 4,4 to 4,5 by ruuR: best, 0 to go\n")
    expect shown.stdout.ends_with("1 best, 0 safe, 0 fatal, 3 undecided.\n")
  })
}

test "a position whose pushes are all decided is one more than their least" with scenarios {
  level = "######\n#.  .#\n# $@$#\n#    #\n######"
  expected = """
    Level 1

    After 0 pushes: 3 to go.
    ######
    #.  .#
    # $@$#
    #    #
    ######
    - 3,3 to 3,2 by L: best, 2 to go
    - 3,3 to 2,3 by dlU: best, 2 to go
    - 3,3 to 3,4 by dlluR: safe, 4 to go
    - 3,3 to 4,3 by ulD: fatal, dead square
    - 3,5 to 2,5 by drU: best, 2 to go
    - 3,5 to 4,5 by urD: fatal, dead square

    Pushes listed: 3 best, 1 safe, 2 fatal, 0 undecided.
    """
  with_tool(() => {
    expect run_command("choices - --max-states 8", input: level)
      == CommandResult { stdout: "{expected}\n" }
  })
}

test "a position whose pushes are all fatal is hopeless, and lists none" with scenarios {
  level = "#######\n#     #\n# o. @#\n## #  #\n#.$   #\n#######"
  expected = """
    Level 1

    After 0 pushes: hopeless.
    #######
    #     #
    # o. @#
    ## #  #
    #.$   #
    #######

    Pushes listed: 0 best, 0 safe, 0 fatal, 0 undecided.
    """
  with_tool(() => {
    expect run_command("choices - --max-states 3", input: level)
      == CommandResult { exit_code: 1, stdout: "{expected}\n" }
  })
}

test "choices refuses what review does, before it prints anything" with scenarios {
  with_tool(() => {
    for operands in ["one rRRR", "one rx", "two r", "two r -l 3", "x r"] {
      refused = run_command("choices {operands}")
      expect refused == run_command("review {operands}")
      expect refused.exit_code == 2 and refused.stdout.is_empty()
    }
  })
}

test "choices sees a loss that later pushes have hidden, as review does" with scenarios {
  with_tool(() => {
    shown = run_command("choices - ulDlDlddrU --max-states 50", input: hidden_deadlock)
    expect shown.exit_code == 1 and shown.stdout.contains("After 3 pushes: hopeless.")
  })
}

test "choices calls the end of a whole game hopeless if its start is lost" with scenarios {
  expected = """
    Level 1

    After 6 pushes: hopeless.
    ##########
    #       *#
    # $$ $$  #
    # .. ..  #
    #        #
    # $$ $$  #
    # .. ..  #
    #        #
    # ########
    #   .    #
    # #  #.o #
    ##       #
    ## .  #  #
    #    # $##
    #   $@  ##
    #O$oO.   #
    #   o  ..#
    ##########

    Pushes listed: 0 best, 0 safe, 0 fatal, 0 undecided.
    """
  with_tool(() => {
    expect run_command("choices - {whole_game}", input: two_rooms)
      == CommandResult { exit_code: 1, stdout: "{expected}\n" }
  })
}

test "--along follows the first best push of each block" with scenarios {
  expected = """
    Level 1: The backstop

    After 0 pushes: 2 to go.
    #########
    #@o  .. #
    #     $ #
    #       #
    #########
    - 2,3 to 2,2 by drruL: fatal, dead square
    - 2,3 to 2,8 by R: fatal, dead square
    - 3,7 to 3,6 by ddrrrrrruL: safe, 3 to go
    > 3,7 to 2,7 by ddrrrrrU: best, 1 to go
    - 3,7 to 3,8 by drrrrR: fatal, dead square
    - 3,7 to 4,7 by drrrrurD: fatal, dead square

    After 1 push: 1 to go.
    #########
    # o  .* #
    #     @ #
    #       #
    #########
    - 2,3 to 2,2 by lullL: fatal, dead square
    > 2,3 to 2,6 by llllluR: best, 0 to go
    - 2,7 to 2,6 by ruL: safe, 2 to go
    - 2,7 to 2,8 by luR: fatal, dead square

    After 2 pushes: solved.
    #########
    # @  O* #
    #       #
    #       #
    #########

    Pushes listed: 2 best, 2 safe, 6 fatal, 0 undecided.
    Line: ddrrrrrUllllluR
    """
  with_tool(() => {
    expect run_command("choices - --level 1 --along", input: backstop_and_vault)
      == CommandResult { stdout: "{expected}\n" }
  })
}

test "--along follows the pushes of the moves first, and ignores their walking" with scenarios {
  expected = """
    Level 1

    After 0 pushes: 4 to go.
    #######
    #    .#
    # o   #
    #@ $ .#
    #######
    - 3,3 to 3,2 by uurrdL: fatal, dead square
    - 3,3 to 2,3 by rU: best, 3 to go
    > 3,3 to 3,6 by uR: best, 3 to go
    - 3,3 to 4,3 by uurD: fatal
    - 4,4 to 4,3 by uurrdrdL: safe, 5 to go
    - 4,4 to 4,5 by rR: best, 3 to go

    After 1 push: 3 to go.
    #######
    #    .#
    # @  o#
    #  $ .#
    #######
    > 3,6 to 2,6 by rrdrU: best, 2 to go
    - 3,6 to 4,6 by rrurD: fatal
    - 4,4 to 4,3 by rrdL: safe, 4 to go
    - 4,4 to 4,5 by dR: fatal

    After 2 pushes: 2 to go.
    #######
    #    O#
    #    @#
    #  $ .#
    #######
    - 4,4 to 4,3 by dlL: safe, 3 to go
    > 4,4 to 4,5 by llldR: best, 1 to go

    After 3 pushes: 1 to go.
    #######
    #    O#
    #     #
    #  @$.#
    #######
    - 4,5 to 4,4 by urrdL: safe, 2 to go
    > 4,5 to 4,6 by R: best, 0 to go

    After 4 pushes: solved.
    #######
    #    O#
    #     #
    #   @*#
    #######

    Pushes listed: 6 best, 4 safe, 4 fatal, 0 undecided.
    Line: uRrrdrUllldRR
    """
  with_tool(() => {
    expect run_command("choices - uRdl --along", input: two_barrels)
      == CommandResult { stdout: "{expected}\n" }
  })
}

test "--along stops at a hopeless position, even with moves left" with scenarios {
  expected = """
    Level 1

    After 0 pushes: 4 to go.
    #######
    #    .#
    # o   #
    #@ $ .#
    #######
    - 3,3 to 3,2 by uurrdL: fatal, dead square
    - 3,3 to 2,3 by rU: best, 3 to go
    - 3,3 to 3,6 by uR: best, 3 to go
    - 3,3 to 4,3 by uurD: fatal
    - 4,4 to 4,3 by uurrdrdL: safe, 5 to go
    > 4,4 to 4,5 by rR: best, 3 to go

    After 1 push: 3 to go.
    #######
    #    .#
    # o   #
    #  @$.#
    #######
    - 3,3 to 3,2 by uL: fatal, dead square
    - 3,3 to 2,3 by lU: best, 2 to go
    > 3,3 to 3,6 by lluR: fatal
    - 3,3 to 4,3 by uulD: fatal
    - 4,5 to 4,4 by urrdL: safe, 4 to go
    - 4,5 to 4,6 by R: best, 2 to go

    After 2 pushes: hopeless.
    #######
    #    .#
    # @  o#
    #   $.#
    #######

    Pushes listed: 5 best, 2 safe, 5 fatal, 0 undecided.
    Line: rRlluR
    """
  with_tool(() => {
    expect run_command("choices - rRudlluRdrR --along", input: two_barrels)
      == CommandResult { exit_code: 1, stdout: "{expected}\n" }
  })
}

test "--along stops where no push is best, and dead squares need no search" with scenarios {
  level = "#########\n#       #\n#       #\n# $@   .#\n#       #\n#########"
  expected = """
    Level 1

    After 0 pushes: undecided.
    #########
    #       #
    #       #
    # $@   .#
    #       #
    #########
    - 4,3 to 4,2 by L: fatal, dead square
    - 4,3 to 3,3 by dlU: undecided
    - 4,3 to 4,4 by dlluR: undecided
    - 4,3 to 5,3 by ulD: fatal, dead square

    Pushes listed: 0 best, 0 safe, 2 fatal, 2 undecided.
    """
  with_tool(() => {
    expect run_command("choices - --max-states 1 --along", input: level)
      == CommandResult { exit_code: 3, stdout: "{expected}\n" }
  })
}

test "--along goes on from a block that its pushes settle, after an undecided push" with scenarios {
  level = "######\n#@$ .#\n######"
  expected = """
    Level 1

    After 0 pushes: undecided.
    ######
    #@$ .#
    ######
    > 2,3 to 2,4 by R: undecided

    After 1 push: 1 to go.
    ######
    # @$.#
    ######
    > 2,4 to 2,5 by R: best, 0 to go

    After 2 pushes: solved.
    ######
    #  @*#
    ######

    Pushes listed: 1 best, 0 safe, 0 fatal, 1 undecided.
    Line: RR
    """
  with_tool(() => {
    expect run_command("choices - R --along --max-states 1", input: level)
      == CommandResult { exit_code: 3, stdout: "{expected}\n" }
  })
}

test "--along stops at a solved position, even with moves left" with scenarios {
  level = "#######\n#@$.  #\n#######"
  with_tool(() => {
    shown = run_command("choices - RRR --along", input: level)
    expect shown == run_command("choices - --along", input: level)
    expect shown.exit_code == 0 and shown.stdout.ends_with("0 undecided.\nLine: R\n")
  })
}

test "--along refuses an illegal move, even past where it would stop" with scenarios {
  with_tool(() => {
    expect run_command("choices - uRU --along", input: two_barrels)
      == refusal("move 3: there's no barrel to push")
    expect run_command("choices one rRRR --along")
      == refusal("move 4: the barrel has no room to move")
  })
}

const detour = """
  #######
  #.  # #
  #    ##
  # #   #
  #   $@#
  #     #
  #######
  """

const wandering = "Level 1\nSolved in 6 pushes and 20 moves (9 states):\ndlUruLdlUruLLrddlluU\n"

test "--par prints a solution that wastes no moves" with scenarios {
  mixed = """
    ########
    #  .   #
    # $ o@##
    # o ..##
    ## #   #
    #  #   #
    ########
    """
  with_tool(() => {
    expect run_command("solve -", input: detour) == CommandResult { stdout: wandering }
    expect run_command("solve - --par", input: detour)
      == CommandResult { stdout: "Level 1\nPar is 6 pushes and 8 moves:\nLLLdlUUU\n" }
    expect run_command("solve - --par", input: mixed)
      == CommandResult { stdout: "Level 1\nPar is 6 pushes and 18 moves:\nLulllddRluurDldRRU\n" }
  })
}

test "--steps draws the par" with scenarios {
  level = "#######\n#  @  #\n# #$o #\n# .  .#\n#######\n"
  expected = """
    Level 1
    Par is 4 pushes and 8 moves:
    DRurDldL

    start     1. D      2. R      3. urD    4. ldL
    #######   #######   #######   #######   #######
    #  @  #   #     #   #     #   #     #   #     #
    # #$o #   # #@o #   # # @o#   # #  @#   # #   #
    # .  .#   # .$ .#   # .$ .#   # .$ O#   # *@ O#
    #######   #######   #######   #######   #######
    """
  with_tool(() => {
    expect run_command("solve - --par --steps", input: level)
      == CommandResult { stdout: "{expected}\n" }
  })
}

test "--par changes nothing for a level that's solved already or hopeless" with scenarios {
  four = """
    ; Two rooms
    ########
    #      #
    #@$    #
    ## .#$ #
    #  #.  #
    ########

    ; Nothing to do
    #####
    #@* #
    #####

    ; Overshoot
    ########
    #      #
    #@o .  #
    #  $  .#
    ########

    ; One push
    #####
    #@$.#
    #####
    """
  expected = """
    Level 1: Two rooms
    Par is 4 pushes and 10 moves:
    RurDrrDrdL

    Level 2: Nothing to do
    Solved already: every barrel is on a mark.

    Level 3: Overshoot
    Hopeless: every way on was tried (5 states).

    Level 4: One push
    Par is 1 push and 1 move:
    R
    """
  with_tool(() => {
    expect run_command("solve - --par", input: four)
      == CommandResult { exit_code: 1, stdout: "{expected}\n" }
    for number in [2, 3] {
      expect run_command("solve - --steps --par -l {number}", input: four)
        == run_command("solve - --steps -l {number}", input: four)
    }
  })
}

test "--par changes nothing for a level that's undecided" with scenarios {
  vault = """
    ; The vault
    ########
    #     ##
    # $  o #
    # #  #.#
    #.$$.. #
    #  @#  #
    ########
    """
  with_tool(() => {
    expect run_command("solve - --par --max-states 2", input: vault) == CommandResult {
      exit_code: 3,
      stdout: "Level 1: The vault\nUndecided: stopped at 2 states. Try a higher --max-states.\n",
    }
  })
}

test "an undecided par leaves the solution and its drawings, and later levels go on"
    with scenarios {
  undecided = "{wandering}Par undecided. Try a higher --max-states.\n"
  next = "Level 2: Corridor\nPar is 2 pushes and 3 moves:\nrRR\n"
  with_tool(() => {
    expect run_command("solve - --par --max-states 9", input: "{detour}\n\n{corridor}")
      == CommandResult { exit_code: 3, stdout: "{undecided}\n{next}" }
    drawn = run_command("solve - --steps", input: detour).stdout
    expect run_command("solve - --par --steps --max-states 9", input: detour)
      == CommandResult { exit_code: 3, stdout: drawn.replace(wandering, undecided) }
  })
}

test "an easy level in an open room gets its solution, but no par" with scenarios {
  level = """
    ###############
    #@            #
    # $  $  $  $  #
    #  .  .  .  . #
    #             #
    # $  $  $  $  #
    #  .  .  .  . #
    #             #
    # $  $  $  $  #
    #  .  .  .  . #
    #             #
    ###############
    """
  moves = "ddddddrrrrrrrrrrDulllDulllDulllDrrrrrrrruuuurDulllDulllDulllDrrrr"
    + "rrrruuuurDulllDulllDulllDrddddddrrrrrrdrRdlllluRdlllluRdlllluRurr"
    + "rrrrrruuRdlllluRdlllluRdlllluRurrrrrrrruuRdlllluRdlllluRdlllluR"
  solution = "Solved in 24 pushes and 193 moves (899 states):\n{moves}"
  with_tool(() => {
    expect run_command("solve - --par --max-states 2000", input: level) == CommandResult {
      exit_code: 3,
      stdout: "Level 1\n{solution}\nPar undecided. Try a higher --max-states.\n",
    }
  })
}

test "each search has the whole of --max-states" with scenarios {
  with_tool(() => {
    expect run_command("solve one --par --max-states 3")
      == CommandResult { stdout: "Level 1: Corridor\nPar is 2 pushes and 3 moves:\nrRR\n" }
  })
}

test "the other commands refuse --par" with scenarios {
  with_tool(() => {
    for command in ["traps -", "review - L", "choices -"] {
      refused = run_command("{command} --par", input: detour)
      expect refused.exit_code == 2 and refused.stdout == "" and refused.stderr.contains("--par")
    }
  })
}
