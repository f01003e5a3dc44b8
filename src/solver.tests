import random
import ./deep/plan { Plan }
import ./helpers { drawing_of, level_of, long_haul }
import ./limits { Tuning }
import ./model
import ./notation
import ./search { StateLimit }

fn solution_of(drawing: Str, handover: StateLimit = 1_000_000) -> Text? {
  level = level_of(drawing)
  limits = Limits { states: 1_000_000, tuning: Tuning { handover } }
  :solved(moves) = analyze(level.cellar, level.start, limits).verdict else return none
  notation.format(moves)
}

fn push_count(moves: Str) -> Int { moves.bytes.count(letter => letter is 'A'..='Z') }

test "a solution replays in the model, with the fewest pushes" (seed: u64) {
  drawing = model.solvable_level(seed, 4, 5, 3)
  moves = solution_of(drawing, each(1, 1_000_000)) else panic("a solvable level wasn't solved")
  expect model.is_solved_by(drawing, moves)
  expect push_count(moves) == model.fewest_pushes(drawing)
}

test "a level that starts solved needs no moves" {
  expect solution_of("###\n#@#\n###") == ""
  expect solution_of("######\n#@*#O#\n######") == ""
}

test "a barrel is put in place first, to stop a rolling one" {
  expect solution_of("#########\n#@o  .. #\n#     $ #\n#       #\n#########")?.ends_with("R")
    == true
  expect solution_of("#########\n#@o  .  #\n#       #\n#       #\n#########") is none
}

test "rooms at the edges of each bitboard's size are solved" {
  (width, height) =
    each((12, 5), (10, 6), (31, 4), (12, 10), (15, 16), (42, 6), (23, 32), (34, 22), (62, 62))
  rows = ["@", " $", " o"] + List.filled(height - 4, "") + [" .{" ".repeat(width - 3)}."]
  edge = "#".repeat(width + 2)
  drawing = "{edge}\n{rows.map(row => "#{row.pad_end(width)}#\n").join("")}{edge}"
  moves = solution_of(drawing) else panic("a solvable level wasn't solved")

  // The lying barrel rolls twice to the far corner, and the upright one goes straight down.
  expect push_count(moves) == 2 + (height - 2)
}

test "the way into each trap is legal, and ends in a position that the model can't solve" (
  seed: u64,
) {
  level = level_of(model.with_a_mark_moved(model.solvable_level(seed, 5, 4, 3), seed))
  analysis = analyze(level.cellar, level.start, Limits {
    states: 1_000_000,
    traps: 4,
    tuning: Tuning { handover: each(3, 1_000_000) },
  })

  expect analysis.traps.size == min(analysis.trap_count, 4)
  expect analysis.traps.map(trap => trap.way_in.count(move => move.is_push)).is_sorted()
  for trap in analysis.traps {
    var position = copy level.start
    for move in trap.way_in { position.play(level.cellar, move) }
    expect position == trap.position and trap.deadlock.keeper_area.has(position.keeper)
    expect trap.deadlock.barrels.all((point, kind) => position.barrels.get(point) == kind)
    expect model.fewest_pushes(drawing_of(level.cellar, position)) is none
  }
}

test "a pause changes nothing" (seed: u64, handover: u8, pause: u8, limit: u8) {
  (width, height) = each((5, 5), (9, 8), (40, 4))
  level = level_of(model.with_a_mark_moved(model.solvable_level(seed, width, height, 4), seed))
  tuning = Tuning { handover: Int(handover) / 8 + 1 }
  limits = Limits { states: 2 * Int(limit) + 1, traps: 3, tuning }
  paused = Limits { ..limits, tuning: Tuning { ..tuning, first_pause: Int(pause) + 1 } }
  expect analyze(level.cellar, level.start, paused) == analyze(level.cellar, level.start, limits)
}

test "the answer is the model's in the last words of each size of bitboard" (
  seed: u64,
  is_altered: Bool,
) {
  var drawing = model.solvable_level(seed, 5, 4, 3)
  if is_altered { drawing = model.with_a_mark_moved(drawing, seed) }
  fewest = model.fewest_pushes(drawing)
  for (width, height) in [(12, 5), (15, 8), (15, 16), (23, 32), (62, 62)] {
    expect solution_of(model.in_far_corner(drawing, width, height, 1))
        .map(moves => push_count(moves))
      == fewest
  }
}

test "the answer is the model's on the deep search's last spots and cells" (
  seed: u64,
  is_altered: Bool,
  is_tall: Bool,
) {
  var drawing = model.solvable_level(seed, 5, 4, 3)
  if is_altered { drawing = model.with_a_mark_moved(drawing, seed) }
  (width, height) = if is_tall { (15, 31) } else { (31, 15) }
  moved = model.in_far_corner(drawing, width, height, 256 - level_of(drawing).cellar.floor.size)
  expect Plan.of(level_of(moved).cellar)?.points.size == 256
  expect solution_of(moved, handover: 1).map(moves => push_count(moves))
    == model.fewest_pushes(drawing)
}

test "the deep search finds a solution that's longer than any budget" {
  moves = solution_of(long_haul, each(1, 1_000_000)) else panic("a solvable level wasn't solved")
  expect model.is_solved_by(long_haul, moves) and push_count(moves) == 300
}

test "barrels that never need to move cost an easy level no states" (seed: u64) {
  // Each track has a barrel to push right. The rows between them have 18 to 42 barrels on marks.
  var rng = random.new(seed), rows: List<Text> = ["@"], pushes = 0
  for _ in 0..3 {
    (from, to) = (1 + rng.below(7), 8 + rng.below(7))
    pushes += to - from
    idle = "{" ".repeat(1 + rng.below(9))}*".pad_end(15, '*')
    rows.extend(["{"$".pad_start(from + 1).pad_end(to)}.", "", idle, ""])
  }

  is_turned = rng.chance(0.5)
  drawing = model.walled(16, 16, (row, column) => {
    (y, x) = if is_turned { (column, row) } else { (row, column) }
    rows.get(y)?.get(x) else ' '
  })

  // That's room for each push of the three barrels, from each state on the way.
  level = level_of(drawing)
  analysis = analyze(level.cellar, level.start, Limits { states: 1 + 3 * 4 * pushes })
  :solved(moves) = analysis.verdict else panic("it's unsolved")
  expect moves.count(move => move.is_push) == pushes
}

test "among many barrels on marks, the fewest pushes are still the model's" (
  seed: u64,
  is_altered: Bool,
  is_upright: Bool,
) {
  var rng = random.new(seed)
  var room = model.random_room(edit rng, 5, 4, 3)
  if is_upright { room = room.replace("o", "$") }
  var drawing = copy model.winning_line(edit rng, room, 12)[0]
  if is_altered { drawing = model.with_a_mark_moved(drawing, seed) }
  crowded = "{drawing}\n{"#*****#\n".repeat(4)}#######"
  expect solution_of(crowded).map(moves => push_count(moves)) == model.fewest_pushes(drawing)
}

test "among many barrels on marks, one that's in the way steps aside and comes back" {
  door = "########\n#@*    #\n## ## ##\n##    ##\n###$####\n###.####\n########"
  expect solution_of("{door}\n{"#******#\n".repeat(3)}########") == "RddrDurruulL"
}
