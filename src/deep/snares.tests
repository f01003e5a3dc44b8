import /src/board { Board }
import /src/helpers { level_of, plan_of }
import /src/model
import /src/search { Search }
import ./placement { Placement }

test "a push is caught exactly when the pattern book would catch it" (seed: u64) {
  // A tall level is laid on its side in the Grid.
  small = model.solvable_level(seed, 4, 4, 4)
  drawing = if each(false, true) { model.in_far_corner(small, 6, 17, 1) } else { small }
  level = level_of(drawing)
  plan = plan_of(level.cellar)
  board = Board<2>(level.cellar)
  var plain = Search.new(board, board.state(level.start)), snares = Snares()
  while search.run(edit plain, 1_000_000) is :found(_) {}
  for pattern in plain.lookout.book.patterns { snares.add(plan, board.layout, pattern) }

  for position, _ in model.solve_everything(drawing) {
    placement = Placement.of(plan, level_of(position).start)
    scene = Scene(plan, placement)
    scene.each_push(plan, placement, (barrel, push) => {
      to = plan.spot(push.to)
      var next = Placement { ..placement, keeper: plan.spot(push.from) }
      next.spots[barrel] = to
      expected = plain.lookout.book.find(
        board.state(next.position(plan)),
        board.layout.square(plan.points[to]),
      )
      expect snares.find(scene, push, to) == expected
    })
  }
}
