import server/scenarios { CommandResult, run_command }
import /src/main { with_tool }
import ./samples { corridor, vault }

const detour = """
  #######
  #.  # #
  #    ##
  # #   #
  #   $@#
  #     #
  #######
  """

const wandering = "Level 1\nSolved in 6 pushes and 20 moves (9 states):\ndlUruLdlUruLLrddlluU\n"

test "--par prints a solution that wastes no moves" with scenarios {
  mixed = """
    ########
    #  .   #
    # $ o@##
    # o ..##
    ## #   #
    #  #   #
    ########
    """
  with_tool(() => {
    expect run_command("solve -", input: detour) == CommandResult { stdout: wandering }
    expect run_command("solve - --par", input: detour)
      == CommandResult { stdout: "Level 1\nPar is 6 pushes and 8 moves:\nLLLdlUUU\n" }
    expect run_command("solve - --par", input: mixed)
      == CommandResult { stdout: "Level 1\nPar is 6 pushes and 18 moves:\nLulllddRluurDldRRU\n" }
  })
}

test "--steps draws the par" with scenarios {
  level = "#######\n#  @  #\n# #$o #\n# .  .#\n#######\n"
  expected = """
    Level 1
    Par is 4 pushes and 8 moves:
    DRurDldL

    start     1. D      2. R      3. urD    4. ldL
    #######   #######   #######   #######   #######
    #  @  #   #     #   #     #   #     #   #     #
    # #$o #   # #@o #   # # @o#   # #  @#   # #   #
    # .  .#   # .$ .#   # .$ .#   # .$ O#   # *@ O#
    #######   #######   #######   #######   #######
    """
  with_tool(() => {
    expect run_command("solve - --par --steps", input: level)
      == CommandResult { stdout: "{expected}\n" }
  })
}

test "--par changes nothing for a level that's solved already or hopeless" with scenarios {
  four = """
    ; Two rooms
    ########
    #      #
    #@$    #
    ## .#$ #
    #  #.  #
    ########

    ; Nothing to do
    #####
    #@* #
    #####

    ; Overshoot
    ########
    #      #
    #@o .  #
    #  $  .#
    ########

    ; One push
    #####
    #@$.#
    #####
    """
  expected = """
    Level 1: Two rooms
    Par is 4 pushes and 10 moves:
    RurDrrDrdL

    Level 2: Nothing to do
    Solved already: every barrel is on a mark.

    Level 3: Overshoot
    Hopeless: every way on was tried (5 states).

    Level 4: One push
    Par is 1 push and 1 move:
    R
    """
  with_tool(() => {
    expect run_command("solve - --par", input: four)
      == CommandResult { exit_code: 1, stdout: "{expected}\n" }
    for number in [2, 3] {
      expect run_command("solve - --steps --par -l {number}", input: four)
        == run_command("solve - --steps -l {number}", input: four)
    }
  })
}

test "--par changes nothing for a level that's undecided" with scenarios {
  with_tool(() => {
    expect run_command("solve - --par --max-states 2", input: vault) == CommandResult {
      exit_code: 3,
      stdout: "Level 1: The vault\nUndecided: stopped at 2 states. Try a higher --max-states.\n",
    }
  })
}

test "an undecided par leaves the solution and its drawings, and later levels go on"
    with scenarios {
  undecided = "{wandering}Par undecided. Try a higher --max-states.\n"
  next = "Level 2: Corridor\nPar is 2 pushes and 3 moves:\nrRR\n"
  with_tool(() => {
    expect run_command("solve - --par --max-states 9", input: "{detour}\n\n{corridor}")
      == CommandResult { exit_code: 3, stdout: "{undecided}\n{next}" }
    drawn = run_command("solve - --steps", input: detour).stdout
    expect run_command("solve - --par --steps --max-states 9", input: detour)
      == CommandResult { exit_code: 3, stdout: drawn.replace(wandering, undecided) }
  })
}

test "an easy level in an open room gets its solution, but no par" with scenarios {
  level = """
    ###############
    #@            #
    # $  $  $  $  #
    #  .  .  .  . #
    #             #
    # $  $  $  $  #
    #  .  .  .  . #
    #             #
    # $  $  $  $  #
    #  .  .  .  . #
    #             #
    ###############
    """
  moves = "ddddddrrrrrrrrrrDulllDulllDulllDrrrrrrrruuuurDulllDulllDulllDrrrr"
    + "rrrruuuurDulllDulllDulllDrddddddrrrrrrdrRdlllluRdlllluRdlllluRurr"
    + "rrrrrruuRdlllluRdlllluRdlllluRurrrrrrrruuRdlllluRdlllluRdlllluR"
  solution = "Solved in 24 pushes and 193 moves (899 states):\n{moves}"
  with_tool(() => {
    expect run_command("solve - --par --max-states 2000", input: level) == CommandResult {
      exit_code: 3,
      stdout: "Level 1\n{solution}\nPar undecided. Try a higher --max-states.\n",
    }
  })
}

test "each search has the whole of --max-states" with scenarios {
  with_tool(() => {
    expect run_command("solve one --par --max-states 3")
      == CommandResult { stdout: "Level 1: Corridor\nPar is 2 pushes and 3 moves:\nrRR\n" }
  })
}

test "the other commands refuse --par" with scenarios {
  with_tool(() => {
    for command in ["traps -", "review - L", "choices -"] {
      refused = run_command("{command} --par", input: detour)
      expect refused.exit_code == 2 and refused.stdout == "" and refused.stderr.contains("--par")
    }
  })
}
