import random

type KeyWords = Int where 1 <= it <= 3

test "it finds the same keys as the built-in Map, as it grows" (key_words: KeyWords, seed: u64) {
  var rng = random.new(seed), states = StateTable(key_words), ids = Map<List<u64>, StateId>()
  for _ in 0..300 {
    // The words come from a small range, so that many keys are repeated.
    key = List.filled_by(key_words, _ => u64(rng.below(12)) << 60)
    expect states.find(key) == ids.get(key)
    if not ids.has(key) {
      ids[key] = states.add(key, Route { parent: 0, pushes: u32(ids.size) })
    }
  }

  expect states.size == ids.size
  for key, id in ids {
    expect states.key(id) == key and states.route(id).pushes == id
  }
}

test "a new route changes nothing else" (first: Route, second: Route) {
  var states = StateTable(1)
  a = states.add([7], first)
  b = states.add([8], first)
  states.set_route(a, second)
  expect states.route(a) == second and states.route(b) == first
  expect states.find([7]) == a and states.find([8]) == b
}
