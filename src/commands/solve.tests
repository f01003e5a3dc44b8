import server/scenarios { CommandResult, run_command }
import /src/main { more_than_a_batch, with_tool }
import ./samples { corridor }

const solved = "Level 1: Corridor\nSolved in 2 pushes and 3 moves (3 states):\nrRR\n"

test "solve reports each level, and its exit code is the worst" with scenarios {
  with_tool(() => {
    hopeless = "Level 2\nHopeless: every way on was tried (1 state).\n"
    expect run_command("solve one") == CommandResult { stdout: solved }
    expect run_command("solve -", input: corridor) == CommandResult { stdout: solved }
    expect run_command("solve two")
      == CommandResult { exit_code: 1, stdout: "{solved}\n{hopeless}" }
    expect run_command("solve two --level 2") == CommandResult { exit_code: 1, stdout: hopeless }
    expect run_command("solve one --max-states 2") == CommandResult {
      exit_code: 3,
      stdout: "Level 1: Corridor\nUndecided: stopped at 2 states. Try a higher --max-states.\n",
    }
  })
}

test "a file of more than one batch is reported in order" with scenarios {
  reports = List.filled_by(more_than_a_batch, i => solved.replace("Level 1", "Level {i + 1}"))
  with_tool(() => {
    expect run_command("solve -", input: corridor.repeat(reports.size))
      == CommandResult { stdout: reports.join("\n") }
  })
}

test "--steps draws each push" with scenarios {
  drawings = """
    start     1. rR     2. R
    #######   #######   #######
    #@ $ .#   #  @$.#   #   @*#
    #######   #######   #######
    """
  with_tool(() => {
    expect run_command("solve one --steps") == CommandResult { stdout: "{solved}\n{drawings}\n" }
  })
}
