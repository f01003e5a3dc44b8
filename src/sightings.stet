// How often the searches of a level ran into each deadlock pattern, and the soonest that one did.
import ./board { Push }
import ./deep/expander { Encounter }
import ./state_table { StateId }

// A push into a pattern, in the terms of the search that made it.
pub type Way = plain(before: StateId, push: Push) | deep(Encounter)

// The pattern has its number in the book. The way is the first that was seen with the fewest pushes
// before it.
pub data Sighting { pattern: Int, count: Int, pushes: Int, way: Way }

pub type Sightings { by_pattern: List<Sighting?> = [] }

pub fn Sightings.new() -> Sightings { Sightings {} }

pub inline fn Sightings.record(edit self, pattern: Int, pushes: Int, way: Way) {
  @by_pattern.grow_to(pattern + 1, none)
  if edit @by_pattern[pattern] is some(sighting) {
    sighting.count += 1
    if pushes < sighting.pushes { (sighting.pushes, sighting.way) = (pushes, way) }
  } else {
    @by_pattern[pattern] = Sighting { pattern, count: 1, pushes, way }
  }
}

// Of those that were met equally soon, the commonest come first, and then the first learned.
pub fn Sightings.soonest_first(self) -> List<Sighting> {
  @by_pattern.filter_map(seen => seen).sorted_by(sighting => (sighting.pushes, -sighting.count))
}

test "a pattern keeps its first soonest way, and one that was never met isn't listed" {
  push = Push { kind: :upright, from: 0, to: 1, step: 1 }
  var sightings = Sightings()
  for before, (pattern, pushes) in [(4, 7), (0, 5), (4, 5), (4, 5), (2, 5), (3, 1), (4, 6)] {
    sightings.record(pattern, pushes, :plain(u32(before), push))
  }

  expect sightings.soonest_first() == [
    Sighting { pattern: 3, count: 1, pushes: 1, way: :plain(5, push) },
    Sighting { pattern: 4, count: 4, pushes: 5, way: :plain(2, push) },
    Sighting { pattern: 0, count: 1, pushes: 5, way: :plain(1, push) },
    Sighting { pattern: 2, count: 1, pushes: 5, way: :plain(4, push) },
  ]
}
