import /src/board { Board }
import /src/helpers { level_of }
import /src/model
import ./placement { Placement }
import ./plan { Plan }

test "each pattern is learned from a position that matches it, and no answer changes" (seed: u64) {
  drawing = model.with_a_mark_moved(model.solvable_level(seed, 4, 5, 4), seed)
  level = level_of(drawing)
  plan = Plan.of(level.cellar) else panic("it doesn't fit")
  board = Board<1>(level.cellar)
  var plain = Search.new(board, board.state(level.start))
  if plain.obstacle is not none { return }
  var scout = Scout(DeepSearch.of(plan, Placement.of(plan, level.start), 1_000_000) else return)

  ending = scout.explore(edit plain, 1_000_000) else panic("it paused")
  pushes: Int? = if ending is :found(link) { scout.deep.path_to(link).size } else { none }
  expect pushes == model.fewest_pushes(drawing)
  expect scout.sightings.size == plain.book.patterns.size
  for number, sighting in scout.sightings {
    soonest = sighting.soonest else panic("a pattern was never met")
    path = scout.way_in(soonest)
    expect path.size == soonest.pushes + 1
    expect plain.book.patterns[number].matches(board.state(path[soonest.pushes]))
  }
}
