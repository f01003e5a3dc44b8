import ./helpers { level_of, long_haul }
import ./model
import ./notation
import ./levels

fn solution_of(drawing: Str, handover: StateLimit = 1_000_000) -> Text? {
  level = level_of(drawing)
  :solved(moves) = analyze(level.cellar, level.start, Limits {
    states: 1_000_000,
    handover,
  }).verdict else return none

  notation.format(moves)
}

fn push_count(moves: Str) -> Int { moves.bytes.count(letter => letter is 'A'..='Z') }

test "a solution replays in the model, with the fewest pushes" (seed: u64) {
  drawing = model.solvable_level(seed, 4, 5, 3)
  moves = solution_of(drawing, each(1, 1_000_000)) else panic("a solvable level wasn't solved")
  expect model.is_solved_by(drawing, moves)
  expect push_count(moves) == model.fewest_pushes(drawing)
}

test "a level that starts solved needs no moves" {
  expect solution_of("###\n#@#\n###") == ""
  expect solution_of("######\n#@*#O#\n######") == ""
}

test "a barrel is put in place first, to stop a rolling one" {
  expect solution_of("#########\n#@o  .. #\n#     $ #\n#       #\n#########")?.ends_with("R")
    == true
  expect solution_of("#########\n#@o  .  #\n#       #\n#       #\n#########") is none
}

test "rooms at the edges of each bitboard's size are solved" {
  (width, height) =
    each((12, 5), (10, 6), (31, 4), (12, 10), (15, 16), (42, 6), (23, 32), (34, 22), (62, 62))
  rows = ["@", " $", " o"] + List.filled(height - 4, "") + [" .{" ".repeat(width - 3)}."]
  edge = "#".repeat(width + 2)
  drawing = "{edge}\n{rows.map(row => "#{row.pad_end(width)}#\n").join("")}{edge}"
  moves = solution_of(drawing) else panic("a solvable level wasn't solved")

  // The lying barrel rolls twice to the far corner, and the upright one goes straight down.
  expect push_count(moves) == 2 + (height - 2)
}

test "the way into each trap is legal, and ends in a position that the model can't solve" (
  seed: u64,
) {
  level = level_of(model.with_a_mark_moved(model.solvable_level(seed, 5, 4, 3), seed))
  analysis = analyze(level.cellar, level.start, Limits {
    states: 1_000_000,
    traps: 4,
    handover: each(3, 1_000_000),
  })

  expect analysis.traps.size == min(analysis.trap_count, 4)
  expect analysis.traps.map(trap => trap.way_in.count(move => move.is_push)).is_sorted()
  for trap in analysis.traps {
    var position = copy level.start
    for move in trap.way_in { position.play(level.cellar, move) }
    expect position == trap.position and trap.deadlock.keeper_area.has(position.keeper)
    expect trap.deadlock.barrels.all((point, kind) => position.barrels.get(point) == kind)
    expect model.fewest_pushes(levels.draw(level.cellar, position).join("\n")) is none
  }
}

test "a pause changes nothing" (seed: u64, handover: u8, pause: u8, limit: u8) {
  (width, height) = each((5, 5), (9, 8), (40, 4))
  level = level_of(model.with_a_mark_moved(model.solvable_level(seed, width, height, 4), seed))
  limits = Limits { states: 2 * Int(limit) + 1, traps: 3, handover: Int(handover) / 8 + 1 }
  expect analyze(level.cellar, level.start, Limits { ..limits, pause: Int(pause) + 1 })
    == analyze(level.cellar, level.start, limits)
}

test "the answer is the model's in the last words of each size of bitboard" (
  seed: u64,
  is_altered: Bool,
) {
  var drawing = model.solvable_level(seed, 5, 4, 3)
  if is_altered { drawing = model.with_a_mark_moved(drawing, seed) }
  fewest = model.fewest_pushes(drawing)
  for (width, height) in [(12, 5), (15, 8), (15, 16), (23, 32), (62, 62)] {
    expect solution_of(model.in_far_corner(drawing, width, height, 1))
        .map(moves => push_count(moves))
      == fewest
  }
}

test "the answer is the model's on the deep search's last spots and cells" (
  seed: u64,
  is_altered: Bool,
  is_tall: Bool,
) {
  var drawing = model.solvable_level(seed, 5, 4, 3)
  if is_altered { drawing = model.with_a_mark_moved(drawing, seed) }
  (width, height) = if is_tall { (15, 31) } else { (31, 15) }
  moved = model.in_far_corner(drawing, width, height, 256 - level_of(drawing).cellar.floor.size)
  expect Plan.of(level_of(moved).cellar)?.points.size == 256
  expect solution_of(moved, handover: 1).map(moves => push_count(moves))
    == model.fewest_pushes(drawing)
}

test "the deep search finds a solution that's longer than any budget" {
  moves = solution_of(long_haul, each(1, 1_000_000)) else panic("a solvable level wasn't solved")
  expect model.is_solved_by(long_haul, moves) and push_count(moves) == 300
}
