const walk = Move { direction: :right, is_push: false }
const push = Move { direction: :right, is_push: true }

fn at(column: Int) -> Point { Point { row: 0, column } }

// A corridor of six squares, with one mark.
fn corridor(mark: Int = 5) -> Cellar {
  Cellar { walls: Set(), floor: Set.of(List.filled_by(6, at)), marks: Set.of([at(mark)]) }
}

fn start(barrels: [(Int, Kind)]) -> Position {
  Position { keeper: at(0), barrels: Map.of(barrels, ((column, kind)) => (at(column), kind)) }
}

fn after(take position: Position, move: Move) -> Position {
  position.play(corridor(mark: 3), move)
  position
}

test "an upright barrel moves one square" {
  expect after(start([(1, :upright)]), push) == Position { ..start([(2, :upright)]), keeper: at(1) }
}

test "a lying barrel rolls over a mark to the wall, and the keeper takes one step" {
  expect after(start([(1, :lying)]), push) == Position { ..start([(5, :lying)]), keeper: at(1) }
}

test "a barrel stops a rolling one, and stays where it is" {
  kind = each(Kind.all)
  expect after(start([(1, :lying), (4, kind)]), push).barrels
    == start([(3, :lying), (4, kind)]).barrels
}

test "an illegal move is refused" {
  kind = each(Kind.all)
  expect after(start([]), Move { direction: :up, is_push: false }) fails :into_wall
  expect after(start([(1, kind)]), walk) fails :into_barrel
  expect after(start([(2, kind)]), push) fails :nothing_to_push
  expect after(start([(1, kind), (2, :lying)]), push) fails :barrel_blocked
}

test "a solution has to be legal, and has to finish the level" {
  position = start([(2, :lying)])
  expect is_solution(corridor(), position, [walk, push])
  expect not is_solution(corridor(), position, [walk])
  expect not is_solution(corridor(), position, [push, push])
  expect not is_solution(corridor(), position, [walk, push, push])
  expect not is_solution(corridor(mark: 3), position, [walk, push])
}
