// Finds the push at which a line of play makes a level hopeless.
import ./rules { Cellar, Illegal, Move, Position }
import ./solver { Analysis, Limits, Verdict }

// Moves are numbered from 1.
pub data IllegalMove { number: Int, reason: Illegal }

// The position after the line's first few moves.
pub data Stage { move_count: Size, position: Position }

// If the line is hopeless, the stage is the first that was shown to be, and `before` is the verdict
// one push earlier, unless there's no such push. Otherwise the stage is the line's end.
pub data Review { stage: Stage, analysis: Analysis, before: (Stage, Verdict)? = none }

pub fn review_line(cellar: Cellar, start: Position, moves: [Move], limits: Limits) -> Review {
  (stages, end) = replay(cellar, start, moves)
  (last, outcome) = outcome_of(cellar, stages, end.position, limits)
  if outcome.verdict is not :hopeless(_) { return Review { stage: end, analysis: outcome } }

  // No push can save a hopeless position, so the hopeless stages are the last ones. The fatal push
  // is usually close, and earlier stages take longer, so the strides start small.
  var low = 0, high = last, analysis = outcome, before: (Stage, Verdict)? = none
  while low < high {
    stride = max((last - high) / 2, 1)
    middle = max((low + high) / 2, high - stride)
    probe = solver.analyze(cellar, stages[middle].position, limits)
    if probe.verdict is :hopeless(_) {
      (high, analysis) = (middle, probe)
    } else {
      (low, before) = (middle + 1, (stages[middle], probe.verdict))
    }
  }

  Review { stage: stages[high], analysis, before }
}

// Analyzes the first stage that's plainly lost, or else the line's end. Returns its count of pushes
// too. A later push can hide a deadlock, so the line is followed from its start.
pub fn outcome_of(
  cellar: Cellar,
  stages: [Stage],
  end: Position,
  limits: Limits,
) -> (Int, Analysis) {
  // A line is left undecided only if none of the stages before its last push is lost within reach.
  claim if result.1.verdict is :undecided {
    every k in 0..stages.size - 1 { not is_lost_within_reach(cellar, stages[k].position, limits) }
  }

  solver.first_obvious_loss(cellar, stages.map(stage => stage.position))
    else (stages.size - 1, solver.analyze(cellar, end, limits))
}

// A search of 1,000 states, or of the limit if that's lower, finds the position hopeless.
spec fn is_lost_within_reach(cellar: Cellar, position: Position, limits: Limits) -> Bool {
  states = min(limits.states else 1000, 1000)
  solver.analyze(cellar, position, Limits { ..limits, states }).verdict is :hopeless(_)
}

// Returns the stages at the start and after each push, and the one at the very end.
pub fn replay(cellar: Cellar, start: Position, moves: [Move]) -> (List<Stage>, Stage) {
  var stage = Stage { move_count: 0, position: start }
  var stages: List<Stage> = [stage]
  for move in moves {
    stage.move_count += 1
    stage.position.play(cellar, move) catch reason {
      fail IllegalMove { number: stage.move_count, reason }
    }

    if move.is_push { stages.push(stage) }
  }

  (stages, stage)
}
