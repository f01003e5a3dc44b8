import /src/helpers { level_of }
import /src/model
import /src/rules { Direction, Move }

test "every move that the referee allows is one in the claims' game" (
  seed: u64,
  directions: List<Direction>,
) {
  level = level_of(model.solvable_level(seed, 7, 7, 9))
  board = Board<1>(level.cellar)
  var position = copy level.start
  for direction in directions {
    before = board.state(position)
    move = Move { direction, is_push: position.barrels.has(position.keeper.next(direction)) }
    position.play(level.cellar, move) catch _ { continue }
    claim is_move(board, before, board.state(position))
    claim is_solved(board, board.state(position)) == position.is_solved(level.cellar)
  }
}
