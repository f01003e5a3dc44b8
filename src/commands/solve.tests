import server/scenarios { CommandResult, run_command, write_file }
import /src/main { more_than_a_batch, with_tool }
import ./samples { corridor, vault }

const solved = "Level 1: Corridor\nSolved in 2 pushes and 3 moves (3 states):\nrRR\n"

test "solve reports each level, and its exit code is the worst" with scenarios {
  with_tool(() => {
    hopeless = "Level 2\nHopeless: every way on was tried (1 state).\n"
    expect run_command("solve one") == CommandResult { stdout: solved }
    expect run_command("solve -", input: corridor) == CommandResult { stdout: solved }
    expect run_command("solve two")
      == CommandResult { exit_code: 1, stdout: "{solved}\n{hopeless}" }
    expect run_command("solve two --level 2") == CommandResult { exit_code: 1, stdout: hopeless }
    expect run_command("solve one --max-states 2") == CommandResult {
      exit_code: 3,
      stdout: "Level 1: Corridor\nUndecided: stopped at 2 states. Try a higher --max-states.\n",
    }
  })
}

test "a file of more than one batch is reported in order" with scenarios {
  reports = List.filled_by(more_than_a_batch, i => solved.replace("Level 1", "Level {i + 1}"))
  with_tool(() => {
    expect run_command("solve -", input: corridor.repeat(reports.size))
      == CommandResult { stdout: reports.join("\n") }
  })
}

test "--steps draws each push" with scenarios {
  drawings = """
    start     1. rR     2. R
    #######   #######   #######
    #@ $ .#   #  @$.#   #   @*#
    #######   #######   #######
    """
  with_tool(() => {
    expect run_command("solve one --steps") == CommandResult { stdout: "{solved}\n{drawings}\n" }
  })
}

test "solve says which of three ways a level is hopeless in" with scenarios {
  three = """
    ; Stranded
    #######
    #@$..o#
    #######

    ; Wrong side
    #######
    #.@$  #
    #######

    ; One mark for two
    ########
    # $ $ .#
    #@  .  #
    ########
    """
  expected = """
    Level 1: Stranded
    Hopeless: the barrel at row 2, column 6 can't get to any mark.

    position   to blame
    #######    #######
    #@$..o#    #  ..o#
    #######    #######

    Level 2: Wrong side
    Hopeless: this arrangement can never be cleared.

    position   to blame
    #######    #######
    #.@$  #    #. $~~#
    #######    #######

    Level 3: One mark for two
    Hopeless: the barrels can't each get to a different mark.
    """
  with_tool(() => {
    write_file("three.txt", "{three}\n")
    expect run_command("solve three.txt") == CommandResult { exit_code: 1, stdout: "{expected}\n" }
  })
}

test "--steps wraps its drawings, here of a file from Windows" with scenarios {
  rows = ["\u{feff}; Long haul", "################", "#@$-----.------#", "################", ""]
  expected = """
    Level 1: Long haul
    Solved in 6 pushes and 6 moves (7 states):
    RRRRRR

    start              1. R               2. R               3. R
    ################   ################   ################   ################
    #@$     .      #   # @$    .      #   #  @$   .      #   #   @$  .      #
    ################   ################   ################   ################

    4. R               5. R               6. R
    ################   ################   ################
    #    @$ .      #   #     @$.      #   #      @*      #
    ################   ################   ################
    """
  with_tool(() => {
    write_file("windows.txt", rows.join("\r\n"))
    expect run_command("solve windows.txt --steps") == CommandResult { stdout: "{expected}\n" }
  })
}

test "an undecided level decides the exit code, even before a hopeless one" with scenarios {
  others = "; Stranded\n#######\n#@$..o#\n#######\n\n; One push\n#####\n#@$.#\n#####\n"
  expected = """
    Level 1: The vault
    Undecided: stopped at 5 states. Try a higher --max-states.

    Level 2: Stranded
    Hopeless: the barrel at row 2, column 6 can't get to any mark.

    position   to blame
    #######    #######
    #@$..o#    #  ..o#
    #######    #######

    Level 3: One push
    Solved in 1 push and 1 move (2 states):
    R
    """
  with_tool(() => {
    expect run_command("solve - --max-states 5", input: "{vault}\n\n{others}")
      == CommandResult { exit_code: 3, stdout: "{expected}\n" }
  })
}

test "among many barrels on marks, one steps off its mark to let the keeper by" with scenarios {
  level = """
    ########
    #@*    #
    ## ## ##
    ##    ##
    ###$####
    ###.####
    ########
    #******#
    #******#
    #******#
    ########
    """
  expected = """
    Level 1
    Solved in 3 pushes and 12 moves (7 states):
    RddrDurruulL
    """
  with_tool(() => {
    expect run_command("solve -", input: level) == CommandResult { stdout: "{expected}\n" }
  })
}
