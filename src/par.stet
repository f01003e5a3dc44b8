// A level's par is a solution with the fewest pushes, and the fewest moves that those allow.
import ./board { AnyBoard }
import ./par/sweep
import ./rules { Cellar, Move, Position }
import ./search { StateLimit }

// Returns none if the search reaches its limit. The solution has to have the fewest pushes.
pub fn find(cellar: Cellar, start: Position, solution: [Move], limit: StateLimit?) -> List<Move>? {
  // This counts the pushes for itself, so that it shares no slip with the code below.
  claim if result is some(moves) {
    rules.is_solution(cellar, start, moves)
      and moves.size <= solution.size
      and moves.count(move => move.is_push) == solution.count(move => move.is_push)
  }

  moves = try match AnyBoard(cellar) {
    :tiny(board) => sweep.shorten(board, cellar, start, solution, limit)
    :small(board) => sweep.shorten(board, cellar, start, solution, limit)
    :medium(board) => sweep.shorten(board, cellar, start, solution, limit)
    :large(board) => sweep.shorten(board, cellar, start, solution, limit)
    :huge(board) => sweep.shorten(board, cellar, start, solution, limit)
  }

  if not rules.is_solution(cellar, start, moves) { panic("a par doesn't replay") }
  if moves.size > solution.size { panic("a par is longer than the solution") }
  if rules.push_count(moves) != rules.push_count(solution) {
    panic("a par doesn't have the solution's number of pushes")
  }

  moves
}
