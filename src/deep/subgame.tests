import /src/helpers { chart_of, level_of }
import /src/model

test "a position that takes the plain search six million states is refuted at once" {
  drawing = """
    ############
    # .  O   # #
    #  $@    $ #
    #  #o #.#  #
    #      ##  #
    ## #   ##O #
    # #      . #
    #  . o    O#
    #      ##  #
    #       #  #
    ############
    """
  chart = chart_of(drawing)
  start = Placement.of(chart.plan, level_of(drawing).start)
  expect Prospects.of(chart, start) is not none and is_refuted(chart, start, 16_000)
}

test "every game is won where the model wins, and the whole game only there" (seed: u64) {
  drawing = model.solvable_level(seed, 4, 4, 3 + Int(seed % 2))
  chart = chart_of(drawing)
  everyone = (1 << chart.plan.barrel_count) - 1
  for position, fewest in model.solve_everything(drawing) {
    prospects = Prospects.of(chart, Placement.of(chart.plan, level_of(position).start)) else {
      expect fewest is none
      continue
    }

    if fewest is none {
      expect play(chart, prospects, u16(everyone), 1_000_000).outcome == :lost
    } else {
      for players in 1..=everyone {
        expect play(chart, prospects, u16(players), 1_000_000).outcome == :won
      }
    }
  }
}

test "a barrel may go far out of its way and come back" {
  drawing = """
    #################################
    ###########################     #
    #@*                             #
    ########################### $.  #
    #################################
    """
  chart = chart_of(drawing)
  expect model.fewest_pushes(drawing) == 53
  expect not is_refuted(chart, Placement.of(chart.plan, level_of(drawing).start), 16_000)
}
