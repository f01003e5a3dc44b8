// Finds the push at which a line of play makes a level hopeless.
import parallel
import ./analysis { Analysis, Verdict }
import ./board { Board }
import ./limits { Limits }
import ./lookout { Lookout }
import ./rules { Cellar, Illegal, Move, Position }
import ./solver

// A loss that a search of this many states can find is never hidden by later pushes.
const brief_states = 1000

// This many brief searches are run side by side.
const batch_size = 4

// Moves are numbered from 1.
pub data IllegalMove { number: Int, reason: Illegal }

// The position after the line's first few moves. A line has a stage at its start and one after each
// push, so a stage's count of pushes is also its index among those.
pub data Stage { move_count: Size, push_count: Size, position: Position }

pub data Finding { stage: Stage, analysis: Analysis }

// If the line is hopeless, the stage is the first that was shown to be, and `before` is the verdict
// one push earlier, unless there's no such push. Otherwise the stage is the line's end.
pub data Review { stage: Stage, analysis: Analysis, before: (Stage, Verdict)? = none }

pub fn review_line(cellar: Cellar, start: Position, moves: [Move], limits: Limits) -> Review {
  (stages, end) = replay(cellar, start, moves)
  Finding { stage, analysis } = outcome_of(cellar, stages, end, limits)
  if analysis.verdict is not :hopeless(_) { return Review { stage, analysis } }

  // Any walk after the last push is no part of the loss.
  trace_back(cellar, stages, Review { stage: stages[stage.push_count], analysis }, limits)
}

// Moves a hopeless review back to the first stage that can be shown to be lost. No push can save a
// hopeless position, so each stage that's tried rules out the suspects on one side of it.
fn trace_back(cellar: Cellar, stages: [Stage], take lost: Review, limits: Limits) -> Review {
  origin = lost.stage.push_count
  loop {
    suspects = lost.suspects(stages)
    if suspects.is_empty() { return lost }

    at = next_to_try(suspects.size, origin - lost.stage.push_count)
    Finding { stage, analysis } = analyze_after(cellar, suspects[..at], suspects[at], limits)
    if analysis.verdict is not :hopeless(_) {
      lost.before = (stage, analysis.verdict)
      continue
    }

    lost = Review { ..lost, stage, analysis }

    // If a brief search has jumped to an earlier loss, begin again as if the line had ended there.
    if stage.push_count < suspects[at].push_count {
      return trace_back(cellar, stages, lost, limits)
    }
  }
}

// Returns the stages between the last that wasn't found lost and the first that was.
fn Review.suspects(self, stages: [Stage]) -> [Stage] {
  from stages

  first = if @before is some((stage, _)) { stage.push_count + 1 } else { 0 }
  stages[first..@stage.push_count]
}

// Returns the index of a suspect, given how many pushes the loss has been traced back so far. The
// fatal push is usually close, and earlier stages take longer. So the strides start small, and grow
// until they halve the suspects.
fn next_to_try(suspect_count: Size, pushes_traced: Int) -> Int {
  stride = max(pushes_traced / 2, 1)
  max(suspect_count - stride, suspect_count / 2)
}

test next_to_try {
  1, 0    => 0
  100, 0  => 99
  100, 3  => 99
  100, 20 => 90
  10, 20  => 5
}

// Analyzes a stage that's soon found to be lost, or else the line's end. A later push can hide a
// deadlock, so the line is followed from its start.
pub fn outcome_of(cellar: Cellar, stages: [Stage], end: Stage, limits: Limits) -> Finding {
  // A line is left undecided only if none of the stages before its last push is lost within reach.
  claim if result.analysis.verdict is :undecided {
    every k in 0..stages.size - 1 { not is_lost_within_reach(cellar, stages[k].position, limits) }
  }

  first_obvious_loss(cellar, stages)
    else analyze_after(cellar, stages[..stages.size - 1], end, limits)
}

// Finds the first stage that's hopeless at a glance.
fn first_obvious_loss(cellar: Cellar, stages: [Stage]) -> Finding? {
  claim if result is some(found) { found.analysis.verdict is :hopeless(_) }

  // This looks at so few states that the largest bitboard can serve for every level.
  board = Board<64>(cellar)
  var lookout = Lookout.new(board), before = board.state(stages[0].position)
  for stage in stages {
    state = board.state(stage.position)
    landing = state.barrels.all().without(before.barrels.all())
    seen = if stage.push_count == 0 {
      lookout.obstacle_in(state)
    } else {
      lookout.obstacle_after(state, landing.lowest())
    }

    if seen is some(obstacle) {
      verdict = Verdict.hopeless(lookout.reason_for(obstacle))
      return Finding { stage, analysis: Analysis { verdict, dead_squares: lookout.dead_squares() } }
    }

    before = state
  }

  none
}

// Analyzes a stage, unless a brief search first finds that one of those leading to it is lost. The
// two kinds of search take even turns, so that neither keeps the other's answer waiting.
fn analyze_after(cellar: Cellar, earlier: [Stage], last: Stage, limits: Limits) -> Finding {
  claim if result.analysis.verdict is :undecided {
    every stage in earlier { not is_lost_within_reach(cellar, stage.position, limits) }
  }

  brief = Limits { ..limits, states: min(limits.states else brief_states, brief_states) }
  var job = solver.begin(cellar, last.position, limits)
  var pause: Int = limits.tuning.first_pause, checked = 0
  while checked < earlier.size and not job.is_decided() {
    invariant every k in 0..checked {
      not is_lost_within_reach(cellar, earlier[k].position, limits)
    }

    batch = earlier[checked..].first_items(batch_size)
    found = parallel.map(batch, stage => solver.analyze(cellar, stage.position, brief))
    if found.find_where(analysis => analysis.verdict is :hopeless(_)) is some(i) {
      return Finding { stage: batch[i], analysis: found[i] }
    }

    checked += batch.size

    // A job's turn is a count of states, and the batch's time is given in that same unit. So this
    // lets the job run for about as long as the batch did, with no clock to make answers vary.
    pause += found.sum(analysis => analysis.time_in_states)
    job = solver.proceed(job, cellar, last.position, pause)
  }

  Finding { stage: last, analysis: solver.finish(job, cellar, last.position) }
}

// A search of 1,000 states, or of the limit if that's lower, finds the position hopeless.
spec fn is_lost_within_reach(cellar: Cellar, position: Position, limits: Limits) -> Bool {
  states = min(limits.states else 1000, 1000)
  solver.analyze(cellar, position, Limits { ..limits, states }).verdict is :hopeless(_)
}

// Returns the stages at the start and after each push, and the one at the very end.
pub fn replay(cellar: Cellar, start: Position, moves: [Move]) -> (List<Stage>, Stage) {
  var stage = Stage { move_count: 0, push_count: 0, position: start }
  var stages: List<Stage> = [stage]
  for move in moves {
    stage.move_count += 1
    stage.position.play(cellar, move) catch reason {
      fail IllegalMove { number: stage.move_count, reason }
    }

    if move.is_push {
      stage.push_count += 1
      stages.push(stage)
    }
  }

  (stages, stage)
}
