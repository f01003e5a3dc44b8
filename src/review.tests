import random
import ./helpers { level_of }
import ./levels
import ./model
import ./notation
import ./report
import ./walking

test "the fatal push is the first after which the model finds no solution" (seed: u64) {
  var rng = random.new(seed), line: List<Text> = [model.solvable_level(seed, 5, 4, 3)]
  for _ in 0..rng.below(20) {
    line.push(rng.choice(model.after_each_push(line[line.size - 1])) else break)
  }

  level = level_of(line[0])
  path = line[1..].map(drawing => level_of(drawing).start)
  moves = walking.moves_through(level.cellar, level.start, path)
  limits = Limits { states: 1_000_000, handover: each(1, 1_000_000) }
  review = review_line(level.cellar, level.start, moves, limits)

  fewest = model.solve_everything(line[0])
  fatal = line.find_where(drawing => fewest.get(drawing) is some(none))
  expect (review.analysis.verdict is :hopeless(_)) == (fatal is not none)
  expect levels.draw(level.cellar, review.stage.position).join("\n")
    == line[fatal else (line.size - 1)]
  if fatal is some(push) {
    some((_, :solved(rescue))) = review.before else panic("no way out was given")
    expect model.is_solved_by(line[push - 1], notation.format(rescue))

    // What's printed joins that to the moves before the fatal push, which no referee replays.
    printed = report.line_of_play(level.cellar, moves, review)
    expect model.is_solved_by(line[0], printed.lines().last() else panic("nothing was printed"))
  }
}

test "playing on never changes the review of a lost line, even with no room to search" (seed: u64) {
  level = level_of(model.solvable_level(seed, 6, 5, 4))
  limits = Limits { states: 1 }
  for trap in solver.analyze(level.cellar, level.start, Limits { states: 300, traps: 30 }).traps {
    lost = review_line(level.cellar, level.start, trap.way_in, limits)
    if lost.analysis.verdict is not :hopeless(_) { continue }
    for drawing in model.after_each_push(levels.draw(level.cellar, trap.position).join("\n")) {
      onward = walking.moves_through(level.cellar, trap.position, [level_of(drawing).start])
      expect review_line(level.cellar, level.start, trap.way_in + onward, limits) == lost
    }
  }
}
