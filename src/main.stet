// The cellar command. Only this module reads or prints.
import cli
import io
import parallel
import system
import ./analysis { Analysis, Outcome }
import ./choices { Totals, Turn }
import ./levels { Level }
import ./limits { Limits }
import ./notation
import ./par
import ./report
import ./review { IllegalMove }
import ./rules { Move }
import ./search { StateLimit }
import ./solver

// This many levels are begun side by side. The hard ones are then finished in turn, so that only
// one large search is in memory at a time.
const batch_size = 64

// Solves barrel cellar levels, and shows where they become hopeless.
data Options {
  level: LevelNumber?,      // work on only this level of the file
  max_states: StateLimit?,  // give up at this many states, or else a search may take about 1.5 GB
  command: Command,
}

type Command =
  | solve(file: cli.FileOrDash, Solve)  // find solutions with the fewest pushes
  | traps(file: cli.FileOrDash, Traps)  // also draw the dead squares and deadlock patterns
  | review(file: cli.FileOrDash, moves: Text)  // find the push at which a line of play is lost
  | choices(file: cli.FileOrDash, moves: Text?, Choices)  // show which pushes are safe or fatal

data Solve {
  steps: Bool,  // draw the cellar after each push
  par: Bool,    // of the solutions with the fewest pushes, find one with the fewest moves
}

data Traps {
  top: Size = 5,  // how many patterns to draw, soonest first
}

data Choices {
  along: Bool,  // show every turn: along the moves, and then along a best solution
}

type LevelNumber = Int where it >= 1

Options is cli.Cli {
  level as "-l --level N", max_states as "--max-states N", command as "COMMAND"
}

Solve is cli.Cli
Traps is cli.Cli { top as "--top N" }
Choices is cli.Cli

// Holds the message for the user.
type Failure { message: Text }

// With several levels, the highest code is returned.
table exit_code(outcome: Outcome) -> u8 {
  :solved    => 0
  :hopeless  => 1
  :undecided => 3
}

// This writes at once, since the next search may take a while.
fn print(text: Str) {
  io.write_stdout("{text}\n") catch e { fail Failure { message: "output was lost: {e}" } }
}

// Returns the chosen levels, each with its number.
fn read_levels(path: Path?, only: LevelNumber?) -> List<(Int, Level)> {
  input = io.reader_or_stdin(path).read_all() catch e { fail Failure { message: "{e}" } }
  found = levels.parse(input.utf8_lossy()) catch e {
    fail Failure { message: "line {e.line}, column {e.column}: {e.problem.message}" }
  }

  if found.is_empty() { fail Failure { message: "the file has no levels" } }
  number = only else return List.filled_by(found.size, i => (i + 1, found[i]))
  if number > found.size { fail Failure { message: "the file has no level {number}" } }
  [(number, found[number - 1])]
}

// Prints each level's heading. `show` prints the rest, and returns the level's exit code.
fn analyze_each(
  chosen: [(Int, Level)],
  limits: Limits,
  show: fn(Level, Analysis) -> u8 fails Failure,
) -> u8 {
  var code: u8 = 0
  var is_first = true
  for batch in chosen.chunks(batch_size) {
    jobs = parallel.map(batch, ((_, level)) => solver.begin(level.cellar, level.start, limits))
    for i, job in take jobs {
      (number, level) = batch[i]
      if not replace(edit is_first, false) { print("") }
      print(report.heading(number, level))
      code = max(code, show(level, solver.finish(job, level.cellar, level.start)))
    }
  }

  code
}

fn show_verdict(level: Level, analysis: Analysis) -> u8 {
  print(report.verdict(level.cellar, level.start, analysis))
  exit_code(analysis.verdict.outcome())
}

fn show_solution(level: Level, analysis: Analysis, solve: Solve, limits: Limits) -> u8 {
  :solved(solution) = analysis.verdict else return show_verdict(level, analysis)
  var shown = solution, code = exit_code(:solved)
  if not solve.par or solution.is_empty() {
    code = show_verdict(level, analysis)
  } else if par.find(level.cellar, level.start, solution, limits.states) is some(shortest) {
    print(report.par(shortest))
    shown = shortest
  } else {
    print(report.verdict(level.cellar, level.start, analysis))
    print(report.undecided_par)
    code = exit_code(:undecided)
  }

  if solve.steps { print("\n{report.steps(level, shown)}") }
  code
}

fn only_level(chosen: [(Int, Level)]) -> (Int, Level) {
  [only] = chosen
    else fail Failure { message: "the file has several levels, so choose one with --level" }
  only
}

fn read_moves(letters: Str) -> List<Move> {
  notation.parse(letters) catch e {
    fail Failure { message: "'{e.letter}' isn't a move: write l, u, r or d, and a capital to push" }
  }
}

fn failure_for(illegal: IllegalMove) -> Failure {
  Failure { message: "move {illegal.number}: {illegal.reason.message}" }
}

fn review_moves(chosen: [(Int, Level)], letters: Str, limits: Limits) -> u8 {
  (number, level) = only_level(chosen)
  moves = read_moves(letters)
  found = review.review_line(level.cellar, level.start, moves, limits) catch e {
    fail failure_for(e)
  }

  print(report.heading(number, level))
  print(report.line_of_play(level.cellar, moves, found))
  exit_code(found.analysis.verdict.outcome())
}

fn show_choices(chosen: [(Int, Level)], letters: Str, is_along: Bool, limits: Limits) -> u8 {
  (number, level) = only_level(chosen)
  moves = read_moves(letters)
  (stages, end) = review.replay(level.cellar, level.start, moves) catch e { fail failure_for(e) }
  print(report.heading(number, level))

  var totals = Totals {}
  if is_along {
    choices.along(level.cellar, stages, limits, turn => show_turn(level, turn, edit totals))
  } else {
    show_turn(level, choices.after(level.cellar, stages, end, limits), edit totals)
  }

  print("\n{report.totals(totals)}")
  exit_code(totals.outcome())
}

fn show_turn(level: Level, turn: Turn, edit totals: Totals) {
  print("\n{report.block(level.cellar, turn)}")
  totals.add(turn)
}

fn run(options: Options) -> u8 {
  limits = Limits { states: options.max_states }
  match options.command {
    :solve(file, solve) => {
      chosen = read_levels(file.path(), options.level)
      analyze_each(
        chosen,
        limits,
        (level, analysis) => show_solution(level, analysis, solve, limits),
      )
    }
    :traps(file, traps) => {
      chosen = read_levels(file.path(), options.level)
      analyze_each(chosen, Limits { ..limits, traps: traps.top }, (level, analysis) => {
        code = show_verdict(level, analysis)
        print("\n{report.traps(level.cellar, analysis)}")
        code
      })
    }
    :review(file, moves) => review_moves(read_levels(file.path(), options.level), moves, limits)
    :choices(file, moves, shown) =>
      show_choices(read_levels(file.path(), options.level), moves else "", shown.along, limits)
  }
}

fn main() -> u8 {
  options = cli.read<Options>("cellar") catch e { return cli.report(e) }
  run(options) catch e { io.report(2, "cellar: {system.unquoted_line(e.message)}") }
}
