// Finds the push at which a line of play makes a level hopeless.
import parallel
import ./analysis { Analysis, Verdict }
import ./limits { Limits }
import ./rules { Cellar, Illegal, Move, Position }
import ./solver

// A loss that a search of this many states can find is never hidden by later pushes.
const brief_states = 1000

// This many brief searches are run side by side.
const batch_size = 4

// Moves are numbered from 1.
pub data IllegalMove { number: Int, reason: Illegal }

// The position after the line's first few moves.
pub data Stage { move_count: Size, position: Position }

// If the line is hopeless, the stage is the first that was shown to be, and `before` is the verdict
// one push earlier, unless there's no such push. Otherwise the stage is the line's end.
pub data Review { stage: Stage, analysis: Analysis, before: (Stage, Verdict)? = none }

pub fn review_line(cellar: Cellar, start: Position, moves: [Move], limits: Limits) -> Review {
  (stages, end) = replay(cellar, start, moves)
  (lost, outcome) = outcome_of(cellar, stages, end.position, limits)
  if outcome.verdict is not :hopeless(_) { return Review { stage: end, analysis: outcome } }

  // No push can save a hopeless position, so the hopeless stages are the last ones. The fatal push
  // is usually close, and earlier stages take longer, so the strides start small.
  var low = 0, high = lost, last = lost, analysis = outcome, before: (Stage, Verdict)? = none
  while low < high {
    stride = max((last - high) / 2, 1)
    middle = max((low + high) / 2, high - stride)
    (offset, probe) = analyze_after(cellar, stages[low..middle], stages[middle].position, limits)
    if probe.verdict is :hopeless(_) {
      (high, analysis) = (low + offset, probe)

      // If an earlier stage has turned out to be lost, go on as if the line had ended there.
      if high < middle { last = high }
    } else {
      (low, before) = (middle + 1, (stages[middle], probe.verdict))
    }
  }

  Review { stage: stages[high], analysis, before }
}

// Analyzes a stage that's soon found to be lost, or else the line's end. Returns its count of
// pushes too. A later push can hide a deadlock, so the line is followed from its start.
pub fn outcome_of(
  cellar: Cellar,
  stages: [Stage],
  end: Position,
  limits: Limits,
) -> (Int, Analysis) {
  // A line is left undecided only if none of the stages before its last push is lost within reach.
  claim if result.1.verdict is :undecided {
    every k in 0..stages.size - 1 { not is_lost_within_reach(cellar, stages[k].position, limits) }
  }

  solver.first_obvious_loss(cellar, stages.map(stage => stage.position))
    else analyze_after(cellar, stages[..stages.size - 1], end, limits)
}

// Analyzes the position that some stages lead to, unless a brief search first finds one of them
// lost. Returns the index of that stage, or else their number. The two kinds of search take
// even turns, so that neither keeps the other's answer waiting.
fn analyze_after(
  cellar: Cellar,
  earlier: [Stage],
  position: Position,
  limits: Limits,
) -> (Int, Analysis) {
  claim if result.1.verdict is :undecided {
    every stage in earlier { not is_lost_within_reach(cellar, stage.position, limits) }
  }

  brief = Limits { ..limits, states: min(limits.states else brief_states, brief_states) }
  var job = solver.begin(cellar, position, limits)
  var pause: Int = limits.tuning.first_pause
  var checked = 0
  while checked < earlier.size and not job.is_decided() {
    invariant every k in 0..checked {
      not is_lost_within_reach(cellar, earlier[k].position, limits)
    }

    batch = earlier[checked..].first_items(batch_size)
    found = parallel.map(batch, stage => solver.analyze(cellar, stage.position, brief))
    if found.find_where(analysis => analysis.verdict is :hopeless(_)) is some(i) {
      return (checked + i, found[i])
    }

    checked += batch.size
    pause += found.sum(analysis => analysis.work)
    job = solver.proceed(job, cellar, position, pause)
  }

  (earlier.size, solver.finish(job, cellar, position))
}

// A search of 1,000 states, or of the limit if that's lower, finds the position hopeless.
spec fn is_lost_within_reach(cellar: Cellar, position: Position, limits: Limits) -> Bool {
  states = min(limits.states else 1000, 1000)
  solver.analyze(cellar, position, Limits { ..limits, states }).verdict is :hopeless(_)
}

// Returns the stages at the start and after each push, and the one at the very end.
pub fn replay(cellar: Cellar, start: Position, moves: [Move]) -> (List<Stage>, Stage) {
  var stage = Stage { move_count: 0, position: start }
  var stages: List<Stage> = [stage]
  for move in moves {
    stage.move_count += 1
    stage.position.play(cellar, move) catch reason {
      fail IllegalMove { number: stage.move_count, reason }
    }

    if move.is_push { stages.push(stage) }
  }

  (stages, stage)
}
