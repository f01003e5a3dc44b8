// Describes the patterns that the searches met, each with moves that fall into it.
import ./analysis { Trap }
import ./deep/deep_search { DeepSearch }
import ./deep/scout
import ./rules { Cellar, Position }
import ./search { Search }
import ./sightings { Sighting }
import ./walking

// The searches have to be those that made the sighting.
pub fn describe<n>(
  cellar: Cellar,
  start: Position,
  sighting: Sighting,
  plain: Search<n>,
  deep: DeepSearch?,
) -> Trap {
  path = match sighting.way {
    :plain(before, push) => plain.way_in(before, push)
    :deep(encounter) => scout.way_in(deep else panic("there was no deep search"), encounter)
  }

  Trap {
    deadlock: plain.lookout.deadlock(sighting.pattern),
    times_met: sighting.count,
    way_in: walking.moves_through(cellar, start, path),
    position: path[path.size - 1],
  }
}
