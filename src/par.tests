import ./helpers { level_of, long_haul }
import ./limits { Limits }
import ./model
import ./notation
import ./solver

fn par_of(drawing: Str, limit: StateLimit? = none) -> Text? {
  level = level_of(drawing)
  :solved(solution) = solver.analyze(level.cellar, level.start, Limits { states: none }).verdict
    else panic("it has no solution")

  notation.format(try find(level.cellar, level.start, solution, limit))
}

// Returns the pushes and moves of a par that the model has replayed.
fn length_of_par(drawing: Str) -> (Int, Int) {
  moves = par_of(drawing) else panic("it's undecided")
  if not model.is_solved_by(drawing, moves) { panic("{moves} isn't a solution") }
  (moves.bytes.count(letter => letter is 'A'..='Z'), moves.size)
}

test "a par has as few pushes and moves as the model's" (seed: u64) {
  (width, height, barrel_count) = each((7, 6, 1), (6, 5, 2), (5, 4, 3), (4, 4, 5))
  drawing = model.solvable_level(seed, width, height, barrel_count)
  expect length_of_par(drawing) == model.par(drawing)
}

test "a par is the model's in the last words of each size of bitboard" (seed: u64) {
  drawing = model.solvable_level(seed, 5, 4, 3)
  expected = model.par(drawing)
  for (width, height) in [(12, 5), (15, 8), (15, 16), (23, 32), (62, 62)] {
    expect length_of_par(model.in_far_corner(drawing, width, height, 1)) == expected
  }
}

test "a par with more pushes than any budget of the deep search's is that of the plain bound" {
  // A sealed room takes the level past the deep search's size.
  moved = model.in_far_corner(long_haul, 40, 20, 1)
  expect length_of_par(long_haul).0 == 300 and length_of_par(long_haul) == length_of_par(moved)
}

test "a par spends no extra push to save moves" {
  drawing = "######\n#@  .#\n# o ##\n##  ##\n######"
  expect model.is_solved_by(drawing, "dRdrUluR")
  expect par_of(drawing) == "rrddlUluR"
}

test "it stops when one more state would pass its limit" {
  drawing = "########\n#@$  . #\n########"
  expect par_of(drawing, 3) is none
  expect par_of(drawing, 4) == "RRR"
}

test "under a limit, a par is the same or else undecided" (seed: u64, limit: u8) {
  drawing = model.solvable_level(seed, 6, 5, 4)
  limited = par_of(drawing, Int(limit) / 4 + 1)
  expect limited is none or limited == par_of(drawing)
}
