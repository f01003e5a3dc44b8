import /src/helpers { drawing_of, level_of, plan_of }
import /src/model

fn successors(plan: Plan, placement: Placement) -> List<(Push, Placement)> {
  scene = Scene(plan, placement)
  var found = List<(Push, Placement)>()
  scene.each_push(plan, placement, (barrel, push) => {
    var next = Placement { ..placement, keeper: plan.spot(scene.keeper_after(push)) }
    next.spots[barrel] = plan.spot(push.to)
    found.push((push, next))
  })

  found
}

test "the pushes are the model's, and leave the keeper on the first square in reach" (seed: u64) {
  drawing = model.solvable_level(seed, 9, 7, 16)
  level = level_of(drawing)
  plan = plan_of(level.cellar)
  drawings = successors(plan, Placement.of(plan, level.start))
    .map(((_, next)) => drawing_of(level.cellar, next.position(plan)))
  expected = model.after_each_push(drawing).filter_map(next => {
    model.after_each_walk(next).get(try model.walkable(next).find_min_by(at => at))
  })

  expect drawings.sorted() == expected.sorted()
}

test "a push is left out only if making it first leads to the same state" (seed: u64) {
  level = level_of(model.solvable_level(seed, 7, 6, 7))
  plan = plan_of(level.cellar)
  firsts = successors(plan, Placement.of(plan, level.start))
  for (first, middle) in firsts {
    last = LastPush(Scene(plan, middle), Push.between(first.tilt, first.from, first.to))
    expect last.push == first
    for (second, end) in successors(plan, middle) {
      if not last.belongs_after(second) { continue }
      (_, other) = firsts.first_where(((push, _)) => push == second) else panic("it can't be first")
      expect successors(plan, other).has((first, end))
    }
  }
}
