// All that's worked out about a level before the deep search begins.
import ./areas { Areas }
import ./distances { Distances }
import ./pairs { Pairs }
import ./placement { Placement }
import ./plan { Plan }

// Fewer stops make more pairs hopeless, which rules out more stops. A third pass seldom pays.
const passes = 2

pub data Chart { plan: Plan, areas: Areas, distances: Distances, pairs: Pairs }

// Returns none if that alone shows the start to be hopeless.
pub fn Chart.of(plan: Plan, start: Placement) -> Chart? {
  areas = Areas(plan)
  var distances = Distances(plan, areas, [plan.floor; 4]), pass = 1
  loop {
    prices = pairs.fair_prices(plan, try distances.pair_up(plan, start))
    var solved = Pairs(plan, areas, distances.stops, start, prices)
    if start.lying != 0 {
      distances = Distances(plan, areas, solved.stops(plan, areas))
    }

    if start.lying == 0 or pass == passes {
      solved.find_clashes(plan, areas, distances)
      return Chart { plan, areas, distances, pairs: solved }
    }

    pass += 1
  }
}
