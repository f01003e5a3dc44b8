import server/scenarios { CommandResult, run_command }
import /src/main { with_tool }
import ./samples { first_roll }

test "traps draws the dead squares and the soonest patterns" with scenarios {
  level = "#######\n#. $ .#\n# o   #\n# @   #\n#######"
  expected = """
    Level 1
    Solved in 4 pushes and 12 moves (9 states):
    luRdrrrUluLL

    A barrel on an x can never get to a mark.

    #######
    #.   .#
    #     #
    #xxxxx#
    #######

    The search met 3 traps.

    Trap 1, 1 push in, met 1 time: U
    position   to blame
    #######    #######
    #.o$ .#    #.o$ .#
    # @   #    #     #
    #     #    #     #
    #######    #######
    """
  with_tool(() => {
    expect run_command("traps - --top 1", input: level) == CommandResult { stdout: "{expected}\n" }
  })
}

test "traps marks the floor that a trap shuts the keeper out of" with scenarios {
  expected = """
    Level 1: First roll
    Solved in 4 pushes and 9 moves (9 states):
    rRRllUluR

    A barrel on an x can never get to a mark.

    #######
    #x   .#
    #x    #
    #x   .#
    #######

    The search met 2 traps.

    Trap 1, 2 pushes in, met 1 time: rRlluR
    position   to blame
    #######    #######
    #    .#    #    .#
    # @  o#    #    o#
    #   $.#    #   $~#
    #######    #######
    """
  with_tool(() => {
    expect run_command("traps - --top 1", input: "; First roll\n{first_roll}\n")
      == CommandResult { stdout: "{expected}\n" }
  })
}
