import /src/board { Board }
import /src/helpers { level_of, plan_of }
import /src/model
import ./placement { Placement }

test "each pattern is learned from a position that matches it, and no answer changes" (seed: u64) {
  drawing = model.with_a_mark_moved(model.solvable_level(seed, 4, 5, 4), seed)
  level = level_of(drawing)
  plan = plan_of(level.cellar)
  board = Board<1>(level.cellar)
  var lookout = Lookout.new(board)
  if lookout.obstacle_in(board.state(level.start)) is not none { return }
  var deep = DeepSearch.of(plan, Placement.of(plan, level.start), 1_000_000) else return

  ending = explore(edit deep, edit lookout, 1_000_000) else panic("it paused")
  pushes: Int? = if ending is :found(link) { deep.path_to(link).size } else { none }
  expect pushes == model.fewest_pushes(drawing)

  sightings = lookout.sightings.soonest_first()
  expect sightings.size == lookout.book.patterns.size
  for sighting in sightings {
    :deep(soonest) = sighting.way else panic("the plain search never ran")
    path = way_in(deep, soonest)
    expect path.size == sighting.pushes + 1
    expect lookout.book.patterns[sighting.pattern].matches(board.state(path[sighting.pushes]))
  }
}
