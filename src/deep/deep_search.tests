import /src/helpers { drawing_of, level_of, plan_of }
import /src/model
import /src/search

fn search_of(drawing: Str, limit: Int = 1_000_000) -> DeepSearch? {
  level = level_of(drawing)
  plan = plan_of(level.cellar)
  DeepSearch.of(plan, Placement.of(plan, level.start), limit)
}

fn DeepSearch.finish(edit self) -> Ending {
  loop {
    if @advance() is some(ending) { return ending }
  }
}

fn fewest_pushes(drawing: Str) -> Int? {
  var deep = try search_of(drawing)
  match deep.finish() {
    :found(link) => deep.tree.path_to(link).size
    :exhausted => none
    :over_limit => panic("too many states")
  }
}

test "it needs as few pushes as the model, and fails only when that does" (
  seed: u64,
  is_altered: Bool,
) {
  var drawing = model.solvable_level(seed, 5, 4, 3)
  if is_altered { drawing = model.with_a_mark_moved(drawing, seed) }
  expect fewest_pushes(drawing) == model.fewest_pushes(drawing)
}

test "it agrees with the plain search on larger levels" (seed: u64, is_altered: Bool) {
  (width, height, barrel_count) = each((7, 6, 4), (5, 5, 6), (3, 17, 3))
  var drawing = model.solvable_level(seed, width, height, barrel_count)
  if is_altered { drawing = model.with_a_mark_moved(drawing, seed) }
  expect fewest_pushes(drawing) == search.fewest_pushes<2>(drawing)
}

test "no two stored states are only a walk apart" (seed: u64) {
  drawing = model.solvable_level(seed, 5, 5, 4)
  cellar = level_of(drawing).cellar
  var deep = search_of(drawing, 100) else panic("it's hopeless"), covered = Set<Text>()
  _ = deep.finish()
  for link in deep.shards.flat_map(shard => shard.links) {
    stored = drawing_of(cellar, deep.tree.placement(link).position(deep.chart.plan))
    expect not covered.has(stored)
    covered.extend(model.after_each_walk(stored))
  }
}

test "it stops when one more state would pass its limit" {
  limit = each(3, 4)
  var deep = search_of("#########\n#*@$  . #\n#########", limit) else panic("it's hopeless")
  expect (deep.finish() == :over_limit) == (limit == 3)
  expect deep.state_count() == limit
}

test "it agrees with the plain search when every lane has a barrel" (seed: u64) {
  drawing = model.solvable_level(seed, 7, 6, plan.max_barrels)
  expect fewest_pushes(drawing) == search.fewest_pushes<2>(drawing)
}
