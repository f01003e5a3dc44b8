// Runs a deep search, and goes on learning deadlock patterns between its rounds.
import /src/rules { Position }
import /src/search { Search }
import ./deep_search { DeepSearch, Ending }
import ./expander { Encounter }

// How often the deep search ran into a pattern, and the soonest time that it did.
pub data Sighting { count: Int = 0, soonest: Encounter? = none }

// A sighting has the number of its pattern, which the plain search keeps.
pub type Scout { pub readonly deep: DeepSearch, pub readonly sightings: List<Sighting> = [] }

pub fn Scout.new(take deep: DeepSearch) -> Scout { Scout { deep } }

// Returns none once it has more than `pause` states, and can then be called again.
pub fn Scout.explore<n>(edit self, edit plain: Search<n>, pause: Int) -> Ending? {
  while @deep.state_count() <= pause {
    for pattern in plain.book.patterns[@deep.snares.count()..] {
      @deep.snares.add(@deep.chart.plan, plain.board.layout, pattern)
    }

    // An exhausted search has played no round, so the expanders have nothing new.
    ending = @deep.advance()
    if ending == :exhausted { return ending }
    for expander in @deep.expanders {
      for (number, encounter) in expander.caught { record(edit @sightings, number, encounter) }
      for suspect in expander.suspects {
        state = plain.board.state(position_after(@deep, suspect))
        moved = @deep.chart.plan.points[@deep.chart.plan.spot(suspect.push.to)]
        number = plain.examine(state, plain.board.layout.square(moved)) else continue
        record(edit @sightings, number, suspect)
      }
    }

    if ending is not none { return ending }
  }

  none
}

fn record(edit sightings: List<Sighting>, number: Int, encounter: Encounter) {
  sightings.grow_to(number + 1, Sighting {})
  edit sighting = sightings[number]
  sighting.count += 1
  if sighting.soonest is some(soonest) and soonest.pushes <= encounter.pushes { return }
  sighting.soonest = encounter
}

fn position_after(deep: DeepSearch, encounter: Encounter) -> Position {
  plan = deep.chart.plan
  var placement = deep.tree.placement(encounter.before)
  placement.spots[encounter.barrel] = plan.spot(encounter.push.to)
  placement.keeper = plan.spot(encounter.push.from)
  placement.position(plan)
}

// Returns the position after each push from the start, up to and including the encounter's.
pub fn Scout.way_in(self, encounter: Encounter) -> List<Position> {
  @deep.path_to(encounter.before) + [position_after(@deep, encounter)]
}
