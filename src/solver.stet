// Analyzes a position, either all at once or as a job that can be paused.
import ./analysis { Analysis }
import ./board { AnyBoard }
import ./inquiry { Inquiry }
import ./limits { Limits }
import ./rules { Cellar, Position }

// The cellar has to be a Level's, and the position one that can come up in that level.
pub fn analyze(cellar: Cellar, start: Position, limits: Limits) -> Analysis {
  claim if result.verdict is :solved(moves) { rules.is_solution(cellar, start, moves) }

  finish(begin(cellar, start, limits), cellar, start)
}

// An analysis that's done, or else paused on a bitboard of one of these sizes.
pub type Job =
  | done(Analysis)
  | tiny(Box<Inquiry<1>>)
  | small(Box<Inquiry<2>>)
  | medium(Box<Inquiry<4>>)
  | large(Box<Inquiry<12>>)
  | huge(Box<Inquiry<64>>)

// Does the start of `analyze`, in little time and memory. For most levels, that's all of it.
pub fn begin(cellar: Cellar, start: Position, limits: Limits) -> Job {
  job: Job = match AnyBoard(cellar) {
    :tiny(board) => :tiny(Box.of(Inquiry.new(board, start, limits)))
    :small(board) => :small(Box.of(Inquiry.new(board, start, limits)))
    :medium(board) => :medium(Box.of(Inquiry.new(board, start, limits)))
    :large(board) => :large(Box.of(Inquiry.new(board, start, limits)))
    :huge(board) => :huge(Box.of(Inquiry.new(board, start, limits)))
  }

  proceed(job, cellar, start, limits.tuning.first_pause)
}

pub fn Job.is_decided(self) -> Bool { self is :done(done) and done.verdict is not :undecided }

// Goes on until the job is done, or has more than `pause` states. The cellar and the position have
// to be those that the job began with.
pub fn proceed(take job: Job, cellar: Cellar, start: Position, pause: Int) -> Job {
  match take job {
    :done(done) => :done(done)
    :tiny(inquiry) => resume(inquiry, cellar, start, pause, (take paused) => :tiny(paused))
    :small(inquiry) => resume(inquiry, cellar, start, pause, (take paused) => :small(paused))
    :medium(inquiry) => resume(inquiry, cellar, start, pause, (take paused) => :medium(paused))
    :large(inquiry) => resume(inquiry, cellar, start, pause, (take paused) => :large(paused))
    :huge(inquiry) => resume(inquiry, cellar, start, pause, (take paused) => :huge(paused))
  }
}

// Does all the rest.
pub fn finish(take job: Job, cellar: Cellar, start: Position) -> Analysis {
  claim if result.verdict is :solved(moves) { rules.is_solution(cellar, start, moves) }
  claim if job.is_decided() { result.verdict is not :undecided }

  :done(analysis) =
    proceed(job, cellar, start, Int.max_value()) else panic("the search paused again")

  if analysis.verdict is :solved(moves) and not rules.is_solution(cellar, start, moves) {
    panic("the search found a solution that doesn't replay")
  }

  analysis
}

fn resume<n>(
  take inquiry: Box<Inquiry<n>>,
  cellar: Cellar,
  start: Position,
  pause: Int,
  as_job: fn(take Box<Inquiry<n>>) -> Job,
) -> Job {
  verdict = inquiry.run(cellar, start, pause) else return as_job(inquiry)
  :done(inquiry.analysis(cellar, start, verdict))
}
