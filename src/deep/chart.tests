import /src/helpers { chart_if_any, chart_of, level_of }
import /src/model

// Returns the bounds from single barrels and from pairs.
fn bounds(chart: Chart, drawing: Str) -> (Int, Int)? {
  placement = Placement.of(chart.plan, level_of(drawing).start)
  pairing = try chart.distances.pair_up(chart.plan, placement)
  (pairing.total, try chart.pairs.bound(chart.plan, chart.areas, placement, pairing))
}

fn bounds_at_start(drawing: Str) -> (Int, Int)? { bounds(try chart_if_any(drawing), drawing) }

test "a roll can't end where its backstop would be stuck" {
  (wall, empty, rolling, helper) = ("#########", "#       #", "#@o  .  #", "#     * #")
  expect bounds_at_start([wall, empty, rolling, helper, empty, wall].join("\n")) is not none
  expect bounds_at_start([wall, rolling, helper, empty, wall].join("\n")) is none
}

test "a barrel that has to make way for the keeper costs two more pushes" {
  drawing = """
    #########
    ###  ####
    #@ *  $.#
    ###   ###
    #########
    """
  expect bounds_at_start(drawing) == (1, 3) and model.fewest_pushes(drawing) == 3
}

test "no bound is above the pushes that the model needs, in any position" (seed: u64) {
  drawing = model.solvable_level(seed, 5, 4, 3 + Int(seed % 2))
  chart = chart_of(drawing)
  for position, fewest in model.solve_everything(drawing) {
    pushes = fewest else continue
    (singly, in_pairs) = bounds(chart, position) else panic("a solvable position has no bound")
    expect singly <= pushes and in_pairs <= pushes
  }
}
