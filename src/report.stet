// Words the solver's findings for a designer.
import printf
import ./analysis { Analysis, Deadlock }
import ./choices { Fate, Rating, Totals, Turn }
import ./levels { Level }
import ./notation
import ./review { Review }
import ./rules { Cellar, Move, Point, Position }

const page_width = 80
const panel_gap = 3

pub const undecided_par = "Par undecided. Try a higher --max-states."

pub fn heading(number: Int, level: Level) -> Text {
  if level.title.is_empty() { return "Level {number}" }
  "Level {number}: {printf.replace_control_chars(level.title)}"
}

// Words the analysis of a position.
pub fn verdict(cellar: Cellar, position: Position, analysis: Analysis) -> Text {
  // A solution's last line is its moves, letter for letter.
  claim if analysis.verdict is :solved(moves) and not moves.is_empty() {
    result.bytes.ends_with(['\n'] + notation.letters_for(moves))
  }

  states = counted(analysis.state_count, "state", "states")
  match analysis.verdict {
    :solved(moves) if moves.is_empty() => "Solved already: every barrel is on a mark."
    :solved(moves) => "Solved in {length_of(moves)} ({states}):\n{notation.format(moves)}"
    :hopeless(:stranded(barrel, kind)) => {
      place = "row {barrel.row + 1}, column {barrel.column + 1}"
      alone = Deadlock { barrels: Map.of_pairs([(barrel, kind)]), keeper_area: cellar.floor }
      drawing = culprits(cellar, position, alone)
      "Hopeless: the barrel at {place} can't get to any mark.\n\n{drawing}"
    }
    :hopeless(:deadlocked(deadlock)) =>
      "Hopeless: this arrangement can never be cleared.\n\n{culprits(cellar, position, deadlock)}"
    :hopeless(:unpairable) => "Hopeless: the barrels can't each get to a different mark."
    :hopeless(:exhausted) => "Hopeless: every way on was tried ({states})."
    :undecided => "Undecided: stopped at {states}. Try a higher --max-states."
  }
}

pub fn par(moves: [Move]) -> Text {
  // The counts are those of the letters under them, where each capital is a push.
  spec letters = notation.format(moves)
  spec pushes = counted(letters.bytes.count(letter => 'A' <= letter <= 'Z'), "push", "pushes")
  claim result == "Par is {pushes} and {counted(letters.size, "move", "moves")}:\n{letters}"

  "Par is {length_of(moves)}:\n{notation.format(moves)}"
}

// Draws the start, and the position after each push.
pub fn steps(level: Level, moves: [Move]) -> Text {
  var position = copy level.start, drawn = 0
  var panels: List<List<Text>> = [captioned("start", levels.draw(level.cellar, position))]
  for i, move in moves {
    position.play(level.cellar, move) catch _ { panic("a solution has an illegal move") }
    if move.is_push {
      caption = "{panels.size}. {notation.format(moves[drawn..=i])}"
      panels.push(captioned(caption, levels.draw(level.cellar, position)))
      drawn = i + 1
    }
  }

  side_by_side(panels)
}

// Draws the dead squares, and each trap that the analysis describes.
pub fn traps(cellar: Cellar, analysis: Analysis) -> Text {
  map = levels.draw_with(cellar, point => {
    if analysis.dead_squares.has(point) { return 'x' }
    levels.symbol_for(none, false, cellar.marks.has(point))
  })

  var text = "A barrel on an x can never get to a mark.\n\n{map.join("\n")}\n\n"
  text.add("The search met {counted(analysis.trap_count, "trap", "traps")}.")
  for i, trap in analysis.traps {
    times = counted(trap.times_met, "time", "times")
    text.add("\n\nTrap {i + 1}, {pushes_in(trap.way_in)} in, met {times}: ")
    text.add("{notation.format(trap.way_in)}\n{culprits(cellar, trap.position, trap.deadlock)}")
  }

  text
}

pub fn line_of_play(cellar: Cellar, moves: [Move], found: Review) -> Text {
  played = moves[..found.stage.move_count]
  outcome = verdict(cellar, found.stage.position, found.analysis)
  (earlier, earlier_verdict) = found.before else {
    if played.is_empty() { return "From the start:\n{outcome}" }
    return "After these moves:\n{outcome}"
  }

  push = "push {found.stage.push_count} (move {played.size})"
  :solved(rescue) = earlier_verdict else {
    doubt = "The search of the position before it reached --max-states."
    return "The level is lost by {push}, and perhaps sooner. {doubt}\n{outcome}"
  }

  mended = notation.format(moves[..earlier.move_count] + rescue)
  advice = "This keeps the pushes before it, and solves the level:\n{mended}"
  "The level is lost at {push}.\n{outcome}\n\n{advice}"
}

// Draws a turn's position, and lists its pushes.
pub fn block(cellar: Cellar, turn: Turn) -> Text {
  var lines = captioned(
    "After {counted(turn.pushes_made, "push", "pushes")}: {standing(turn.fate)}.",
    levels.draw(cellar, turn.position),
  )

  for i, choice in turn.choices {
    (bullet, push) = (if turn.followed == i { ">" } else { "-" }, choice.push)
    route = "{place_of(push.from)} to {place_of(push.to)} by {notation.format(push.moves)}"
    lines.push("{bullet} {route}: {words_for(turn.rating(choice))}")
  }

  lines.join("\n")
}

fn standing(fate: Fate) -> Text {
  if fate.is_lost() { return "hopeless" }
  to_go = fate.to_go() else return "undecided"
  if to_go == 0 { "solved" } else { "{to_go.with_commas()} to go" }
}

fn words_for(rating: Rating) -> Text {
  match rating {
    :best(to_go) => "best, {to_go.with_commas()} to go"
    :safe(to_go) => "safe, {to_go.with_commas()} to go"
    :dead_square => "fatal, dead square"
    :fatal => "fatal"
    :undecided => "undecided"
  }
}

fn place_of(point: Point) -> Text { "{point.row + 1},{point.column + 1}" }

pub fn totals(sums: Totals) -> Text {
  winning = "{sums.best.with_commas()} best, {sums.safe.with_commas()} safe"
  others = "{sums.fatal.with_commas()} fatal, {sums.undecided.with_commas()} undecided"
  line = if sums.line.is_empty() { "" } else { "\nLine: {notation.format(sums.line)}" }
  "Pushes listed: {winning}, {others}.{line}"
}

// Draws a position beside just its barrels that are to blame. A ~ is floor that they shut the
// keeper out of.
fn culprits(cellar: Cellar, position: Position, deadlock: Deadlock) -> Text {
  alone = levels.draw_with(cellar, point => {
    if not deadlock.barrels.has(point) and not deadlock.keeper_area.has(point) { return '~' }
    levels.symbol_for(deadlock.barrels.get(point), false, cellar.marks.has(point))
  })

  side_by_side([captioned("position", levels.draw(cellar, position)), captioned("to blame", alone)])
}

fn length_of(moves: [Move]) -> Text {
  "{pushes_in(moves)} and {counted(moves.size, "move", "moves")}"
}

fn pushes_in(moves: [Move]) -> Text { counted(rules.push_count(moves), "push", "pushes") }

fn counted(count: Int, one: Str, many: Str) -> Text {
  "{count.with_commas()} {if count == 1 { one } else { many }}"
}

fn captioned(caption: Str, take rows: List<Text>) -> List<Text> {
  rows.insert(0, caption)
  rows
}

// Lays out panels of one height in rows that fit the page.
fn side_by_side(panels: [List<Text>]) -> Text {
  width = panel_gap + (panels.flat_map(panel => panel.map(line => line.size)).max() else 0)
  var bands = List<Text>()
  for band in panels.chunks(max((page_width + panel_gap) / width, 1)) {
    var lines = List<Text>()
    for row in 0..band[0].size {
      lines.push(band.map(panel => panel[row].pad_end(width)).join("").trim_end())
    }

    bands.push(lines.join("\n"))
  }

  bands.join("\n\n")
}
