// Runs a deep search, and goes on learning deadlock patterns between its rounds.
import /src/lookout { Lookout }
import /src/rules { Position }
import ./deep_search { DeepSearch, Ending }
import ./expander { Encounter }

// Returns none once it has more than `pause` states, and can then be called again.
pub fn explore<n>(edit deep: DeepSearch, edit lookout: Lookout<n>, pause: Int) -> Ending? {
  while deep.state_count() <= pause {
    for pattern in lookout.book.patterns[deep.snares.count()..] {
      deep.snares.add(deep.chart.plan, lookout.board.layout, pattern)
    }

    // An exhausted search has played no round, so the expanders have nothing new.
    ending = deep.advance()
    if ending == :exhausted { return ending }
    for expander in deep.expanders {
      for (pattern, encounter) in expander.caught {
        lookout.sightings.record(pattern, encounter.pushes, :deep(encounter))
      }

      for suspect in expander.suspects {
        state = lookout.board.state(position_after(deep, suspect))
        moved = deep.chart.plan.points[deep.chart.plan.spot(suspect.push.to)]
        pattern = lookout.pattern_after(state, lookout.board.layout.square(moved)) else continue
        lookout.sightings.record(pattern, suspect.pushes, :deep(suspect))
      }
    }

    if ending is not none { return ending }
  }

  none
}

fn position_after(deep: DeepSearch, encounter: Encounter) -> Position {
  plan = deep.chart.plan
  var placement = deep.tree.placement(encounter.before)
  placement.spots[encounter.barrel] = plan.spot(encounter.push.to)
  placement.keeper = plan.spot(encounter.push.from)
  placement.position(plan)
}

// Returns the position after each push from the start, up to and including the encounter's.
pub fn way_in(deep: DeepSearch, encounter: Encounter) -> List<Position> {
  deep.path_to(encounter.before) + [position_after(deep, encounter)]
}
