import /src/board { Board }
import /src/bound { Bound }
import /src/helpers { level_of, plan_of }
import /src/model

fn total_of(drawing: Str) -> Int? {
  level = level_of(drawing)
  plan = plan_of(level.cellar)
  distances = Distances(plan, Areas(plan), [plan.floor; 4])
  distances.pair_up(plan, Placement.of(plan, level.start))?.total
}

test "the keeper has to be on the right side of a barrel" {
  expect total_of("########\n#*. $@ #\n########") == 2
  expect total_of("########\n#*.@$  #\n########") is none
}

test "the total is between the plain bound and the truth" (seed: u64) {
  drawing = model.solvable_level(seed, 5, 4, 3)
  level = level_of(drawing)
  board = Board<1>(level.cellar)
  var bound = Bound.new(board)
  (some(plain), some(total), some(fewest)) = (
    bound.measure(board.state(level.start).barrels),
    total_of(drawing),
    model.fewest_pushes(drawing),
  ) else panic("a solvable level has no bound")
  expect plain <= total <= fewest
}
