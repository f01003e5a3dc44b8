import /src/helpers { chart_of, level_of, long_haul }
import /src/model

fn is_allowed(chart: Chart, drawing: Str, budget: Budget?) -> Bool {
  placement = Placement.of(chart.plan, level_of(drawing).start)
  paired = chart.distances.pair_up(chart.plan, placement) else panic("it has no pairing")
  var outlook = Outlook(chart), rests = [[i16(0); 16]; 16]
  paired.find_rests(edit rests)

  // Nothing from an earlier call may change the answer.
  scene = Scene(chart.plan, placement)
  _ = outlook.allows(chart, placement, scene, paired, rests, none)
  outlook.allows(chart, placement, scene, paired, rests, budget)
}

test "the budget has to cover fetching a backstop" {
  drawing = """
    #########
    #       #
    #@o  .  #
    #     * #
    #       #
    #########
    """
  chart = chart_of(drawing)
  expect not is_allowed(chart, drawing, 2) and is_allowed(chart, drawing, 3)
}

test "no budget is enough if no barrel can get to where a backstop is needed" {
  drawing = """
    #########
    #       #
    #@o  .  #
    #     o #
    #      .#
    #########
    """
  expect not is_allowed(chart_of(drawing), drawing, none)
}

test "barrels that are in each other's way can't all take their shortest trails" {
  drawing = """
    ##########
    #        #
    #        #
    #@ $$ .. #
    #        #
    #        #
    ##########
    """
  chart = chart_of(drawing)
  expect not is_allowed(chart, drawing, 7) and is_allowed(chart, drawing, 8)
}

test "every position is allowed the pushes that the model needs, or more" (seed: u64) {
  drawing = model.solvable_level(seed, 5, 4, 3 + Int(seed % 2))
  chart = chart_of(drawing)
  for position, fewest in model.solve_everything(drawing) {
    pushes = fewest else continue
    expect is_allowed(chart, position, i16(pushes)) and is_allowed(chart, position, i16(pushes + 1))
    expect is_allowed(chart, position, none)
  }
}

test "with no budget, no solution is too long" {
  expect is_allowed(chart_of(long_haul), long_haul, none)
}
