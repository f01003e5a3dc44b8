import random
import ./choices
import ./helpers { drawing_of, level_of, moves_along, random_line }
import ./limits { Tuning }
import ./model
import ./notation
import ./report
import ./walking

test "the fatal push is the first after which the model finds no solution" (seed: u64) {
  var rng = random.new(seed)
  pushes = rng.below(20)
  line = random_line(edit rng, model.solvable_level(seed, 5, 4, 3), pushes)
  (level, moves) = (level_of(line[0]), moves_along(line))
  limits = Limits { states: 1_000_000, tuning: Tuning { handover: each(1, 1_000_000) } }
  review = review_line(level.cellar, level.start, moves, limits)

  fewest = model.solve_everything(line[0])
  fatal = line.find_where(drawing => fewest.get(drawing) is some(none))
  expect (review.analysis.verdict is :hopeless(_)) == (fatal is not none)
  expect drawing_of(level.cellar, review.stage.position) == line[fatal else (line.size - 1)]
  if fatal is some(push) {
    some((_, :solved(rescue))) = review.before else panic("no way out was given")
    expect model.is_solved_by(line[push - 1], notation.format(rescue))

    // What's printed joins that to the moves before the fatal push, which no referee replays.
    printed = report.line_of_play(level.cellar, moves, review)
    expect model.is_solved_by(line[0], printed.lines().last() else panic("nothing was printed"))
  }
}

test "playing on never changes the review of a lost line, even with no room to search" (seed: u64) {
  level = level_of(model.solvable_level(seed, 6, 5, 4))
  limits = Limits { states: 1 }
  for trap in solver.analyze(level.cellar, level.start, Limits { states: 300, traps: 30 }).traps {
    lost = review_line(level.cellar, level.start, trap.way_in, limits)
    if lost.analysis.verdict is not :hopeless(_) { continue }
    for drawing in model.after_each_push(drawing_of(level.cellar, trap.position)) {
      onward = walking.moves_through(level.cellar, trap.position, [level_of(drawing).start])
      expect review_line(level.cellar, level.start, trap.way_in + onward, limits) == lost
    }
  }
}

fn looks_lost(drawing: Str, limits: Limits) -> Bool {
  level = level_of(drawing)
  solver.analyze(level.cellar, level.start, limits).verdict is :hopeless(_)
}

fn is_obviously_fatal(drawing: Str, next: Str) -> Bool {
  level = level_of(drawing)
  moves = moves_along([drawing, next])
  (stages, _) = replay(level.cellar, level.start, moves) catch _ { panic("the push is illegal") }
  first_obvious_loss(level.cellar, stages) is not none
}

// Returns the drawings along a game in a crowded room. Random games seldom hide a loss, so this one
// is on the lookout for a fatal push that isn't plainly so, and avoids any other that looks lost.
fn sly_game(seed: u64, limits: Limits) -> List<Text> {
  var rng = random.new(seed), is_lost = false
  start = model.random_room(edit rng, 9, 9, 24)
  var line: List<Text> = [model.winning_line(edit rng, start, 6)[0]]
  for _ in 0..8 {
    drawing = line[line.size - 1]
    var options = model.after_each_push(drawing)
    rng.shuffle(edit options)
    subtle = options.find_where(next => {
      not is_lost and looks_lost(next, limits) and not is_obviously_fatal(drawing, next)
    })

    is_lost |= subtle is not none
    chosen = subtle else options.find_where(next => not looks_lost(next, limits)) else 0
    line.push(options.get(chosen) else break)
  }

  line
}

test "once any position of a line looks lost by itself, playing on changes nothing" (seed: u64) {
  limits = Limits { states: 1 }
  line = sly_game(seed, limits)
  level = level_of(line[0])
  first = line.find_where(drawing => looks_lost(drawing, limits)) else return
  lost = review_line(level.cellar, level.start, moves_along(line[..=first]), limits)
  expect lost.analysis.verdict is :hopeless(_)
  for pushes in first + 1..line.size {
    moves = moves_along(line[..=pushes])
    expect review_line(level.cellar, level.start, moves, limits) == lost
    (stages, end) = replay(level.cellar, level.start, moves)
    expect choices.after(level.cellar, stages, end, limits).fate.is_lost()
  }
}
