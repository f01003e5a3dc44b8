import random
import ./helpers { drawing_of, level_of, moves_along, random_line }
import ./levels { Level }
import ./limits { Tuning }
import ./model
import ./notation

// Returns a level, which may have no solution, and the moves of a few random pushes in it.
fn random_play(seed: u64) -> (Level, List<Move>) {
  var rng = random.new(seed), start = model.solvable_level(seed, 5, 4, 3)
  if rng.chance(0.1) { start = model.with_a_mark_moved(start, seed) }
  pushes = rng.below(4)
  (level_of(start), moves_along(random_line(edit rng, start, pushes)))
}

// Compares a turn with the model. Under a low limit, anything but a dead square may be undecided.
fn check_turn(level: Level, turn: Turn, fewest: Map<Text, Int?>, limits: Limits) {
  may_be_undecided = limits.states is not none
  drawing = drawing_of(level.cellar, turn.position)
  to_go = fewest.get(drawing) else panic("the model never gets here")
  if turn.fate is :undecided { expect may_be_undecided } else { expect turn.fate.to_go() == to_go }
  if to_go == 0 or turn.fate is :stranded | :hopeless {
    expect turn.choices.is_empty()
    return
  }

  dead_squares = solver.analyze(level.cellar, level.start, Limits { states: 1 }).dead_squares
  var drawings = List<Text>()
  for choice in turn.choices {
    next = model.after_moves(drawing, notation.format(choice.push.moves)) else panic("illegal")
    left = fewest.get(next) else panic("the model never gets here")
    drawings.push(next)
    expected: Rating = match left {
      some(count) if turn.fate is not :undecided and to_go == count + 1 => :best(count)
      some(count) => :safe(count)
      none => if dead_squares.has(choice.push.to) { :dead_square } else { :fatal }
    }

    if turn.rating(choice) is :undecided {
      expect may_be_undecided and expected is not :dead_square
    } else {
      expect turn.rating(choice) == expected
    }
  }

  expect drawings.sorted() == model.after_each_push(drawing).sorted()
  expect turn.choices.any(choice => turn.rating(choice) is :best(_)) == (turn.fate is :solvable(_))
  if turn.fate is :undecided {
    expect turn.choices.any(choice => turn.rating(choice) is :undecided)
    expect drawings.all(next => next.has('$') or next.has('o'))
  }
}

fn each_limits(seed: u64) -> Limits {
  Limits { states: each(none, Int(seed % 20) + 1), tuning: Tuning { handover: each(1, 1_000_000) } }
}

test "the counts and verdicts after some moves are the model's, whatever the limit" (seed: u64) {
  (level, moves) = random_play(seed)
  (stages, end) = review.replay(level.cellar, level.start, moves)
  limits = each_limits(seed)
  turn = after(level.cellar, stages, end, limits)
  expect turn.pushes_made == moves.count(move => move.is_push)
  check_turn(level, turn, model.solve_everything(drawing_of(level.cellar, level.start)), limits)
}

test "each turn along a line is the model's, and agrees with the push before it" (seed: u64) {
  (level, moves) = random_play(seed)
  (stages, _) = review.replay(level.cellar, level.start, moves)
  limits = each_limits(seed)
  var turns = List<Turn>()
  along(level.cellar, stages, limits, turn => turns.push(turn))

  fewest = model.solve_everything(drawing_of(level.cellar, level.start))
  for i, turn in turns {
    check_turn(level, turn, fewest, limits)
    expect turn.pushes_made == i and (turn.followed is none) == (i == turns.size - 1)
    if stages.get(i) is some(stage) { expect turn.position == stage.position }
    if i + 1 >= stages.size {
      expect turn.followed == turn.choices.find_where(choice => turn.rating(choice) is :best(_))
    } else {
      expect (turn.followed is none) == (turn.fate.is_lost() or turn.fate.to_go() == 0)
    }

    choice = turn.choices[turn.followed else break]
    expect choice.fate is :undecided or turns[i + 1].fate == choice.fate
    expect turns[i + 1].position == choice.push.made_in(level.cellar, turn.position)
  }
}

test "a position with a count has a best push, even with no room to search after it" {
  level = level_of("#######\n#     #\n#@$  .#\n#     #\n#######")
  solution = notation.parse("RRR")
  choices = weigh(level.cellar, level.start, :solvable(solution), Set(), Limits { states: 1 })
  turn = Turn { pushes_made: 0, position: level.start, fate: :solvable(solution), choices }
  expect choices.map(choice => turn.rating(choice)) == [:fatal, :fatal, :best(2), :fatal]
}

// Returns the start's turn, with one push followed, and with every push taken to be fatal.
fn all_fatal(level: Level, followed: Int) -> Turn {
  pushes = legal_pushes.list(level.cellar, level.start)
  choices = pushes.map(push => Choice { push, fate: :hopeless })
  Turn { pushes_made: 0, position: level.start, fate: :hopeless, choices, followed }
}

test "a push is doomed only if play after the earlier fatal one gets to the same place" (
  seed: u64,
) {
  drawing = model.solvable_level(seed, each(3, 5), 4, 3)
  level = level_of(drawing)
  pushes = legal_pushes.list(level.cellar, level.start)
  for followed, first in pushes {
    next = first.made_in(level.cellar, level.start)
    for later in legal_pushes.list(level.cellar, next) {
      if not all_fatal(level, followed).dooms(level.cellar, later) { continue }
      fatal = pushes.first_where(push => push.from == later.from and push.to == later.to)
        else panic("the push is a new one")
      lost = model.after_moves(drawing, notation.format(fatal.moves)) else panic("illegal")
      expect model.after_each_push(lost)
        .flat_map(onward => model.after_each_walk(onward))
        .has(drawing_of(level.cellar, later.made_in(level.cellar, next)))
    }
  }
}

test "a fatal push isn't searched again after a push that has nothing to do with it" {
  level = level_of("#########\n#       #\n# $.  $.#\n#@      #\n#########")
  turn = all_fatal(level, 2)
  next = turn.choices[2].push.made_in(level.cellar, level.start)
  choices = weigh(level.cellar, next, :undecided, Set(), Limits { states: 1 }, turn)
  onto_mark = choices.first_where(choice => choice.push.to == Point { row: 2, column: 7 })
  expect onto_mark?.fate == :hopeless
}
