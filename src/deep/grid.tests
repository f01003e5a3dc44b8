import random

fn members(set: Grid) -> List<Int> {
  List.filled_by(512, cell => cell).filter(cell => set.has(cell))
}

fn random_floor(edit rng: random.Rng, share: F64) -> Grid {
  var free = Grid()
  for row in 0..max_rows {
    for column in 0..max_columns {
      if rng.chance(share) { free.add(32 * row + column) }
    }
  }

  free
}

test "a slide covers the free cells up to the first that isn't" (seed: u64, way: Way) {
  var rng = random.new(seed)
  free = random_floor(edit rng, each(0.8, 1.0))
  start = rng.choice(members(free)) else return
  var line: List<Int> = [start]
  while free.has(ahead(line[line.size - 1], way)) { line.push(ahead(line[line.size - 1], way)) }
  expect members(Grid.only(start).slid(way, free)) == line.sorted()
}

test "a flood reaches the same cells as a walk" (seed: u64) {
  var rng = random.new(seed)
  free = random_floor(edit rng, 0.7)
  start = rng.choice(members(free)) else return
  var walked = Set.of([start]), pending: List<Int> = [start]
  while pending.pop() is some(cell) {
    for way in 0..4 {
      next = ahead(cell, way)
      if free.has(next) and not walked.has(next) {
        walked.add(next)
        pending.push(next)
      }
    }
  }

  flooded = Grid.only(start).flood(free)
  expect members(flooded) == walked.keys().sorted()
  expect flooded.lowest() == walked.keys().min()
}

test "only a chokepoint can split an area" (seed: u64) {
  var rng = random.new(seed)
  free = random_floor(edit rng, 0.6)
  area = Grid.only(rng.choice(members(free)) else return).flood(free)
  for cell in members(area.without(area.chokepoints())) {
    rest = area.without(Grid.only(cell))
    if not rest.is_empty() { expect Grid.only(rest.lowest()).flood(rest) == rest }
  }
}

test "a run ends at the last free cell, from anywhere on the floor" (seed: u64, way: Way) {
  var rng = random.new(seed)
  free = random_floor(edit rng, each(0.8, 1.0))
  for start in members(free) {
    var end = start
    while free.has(ahead(end, way)) { end = ahead(end, way) }
    expect free.end_of_run(start, way) == end
  }
}
