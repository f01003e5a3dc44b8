import /src/helpers { chart_of, level_of }
import /src/model

// Returns whether each budget up to the fewest pushes keeps the position, and asks no more of it.
fn is_kept(chart: Chart, drawing: Str, fewest: Int) -> Bool {
  placement = Placement.of(chart.plan, level_of(drawing).start)
  var expander = Expander(chart)
  expander.pairing = chart.distances.pair_up(chart.plan, placement) else return false
  for budget in expander.pairing.total..=fewest {
    bound = expander.closer_bound(chart, placement, Scene(chart.plan, placement), budget)
      else return false
    if bound > fewest { return false }
  }

  true
}

test "a budget that's too small never puts a state off past its solution" (seed: u64) {
  drawing = model.solvable_level(seed, 5, 4, 3)
  chart = chart_of(drawing)
  for position, fewest in model.solve_everything(drawing) {
    if fewest is some(pushes) { expect is_kept(chart, position, pushes) }
  }
}

test "a state isn't dropped just because its backstops are far away" {
  drawing = """
    ##################
    #                #
    #@o  .           #
    #            *   #
    #                #
    # o  .           #
    #                #
    ##################
    """
  expect is_kept(chart_of(drawing), drawing, 17)  // The plain search needs that many pushes.
}
