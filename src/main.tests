// These tests run the real main on a simulated machine. Each command's own are in src/commands/.
import server/scenarios { CommandResult, run_command }
import ./commands/samples { corridor, overshoot }

// The machine has a file `one` with one level, and a file `two` with two.
pub fn with_tool(scene: fn()) {
  scenarios.run(
    main,
    autostart: false,
    files: [("one", corridor), ("two", "{corridor}\n{overshoot}")],
    scene,
  )
}

pub fn refusal(message: Str) -> CommandResult {
  CommandResult { exit_code: 2, stderr: "cellar: {message}\n" }
}

pub const more_than_a_batch = batch_size + 1

test "bad input is refused before any level is solved" with scenarios {
  with_tool(() => {
    expect run_command("solve x") == refusal("\"x\": no such file or folder")
    expect run_command("solve -", input: "; nothing\n") == refusal("the file has no levels")
    expect run_command("solve two -l 3") == refusal("the file has no level 3")
    expect run_command("solve -", input: "{corridor}\n#@#")
      == refusal("line 6, column 2: the floor isn't walled in")
    expect run_command(
      "solve -",
      input: "; One push\n#####\n#@$.#\n#####\n\n#####\n#@$.#\n#$@.#\n#####\n",
    ) == refusal("line 8, column 3: the level has a second keeper")
    expect run_command("solve one --max-states 0").exit_code == 2
  })
}

test "the help says how much memory a search may take" with scenarios {
  with_tool(() => {
    expect run_command("--help").stdout.contains("a search may take about 1.5 GB")
  })
}
