import random

const size = 192

fn members(set: Squares<3>) -> List<Int> {
  var squares = List<Int>()
  set.each(square => squares.push(square))
  squares
}

fn random_floor(edit rng: random.Rng, stride: Step) -> Squares<3> {
  var free = Squares<3>()
  for square in 0..size {
    if square % stride != stride - 1 and rng.chance(0.7) { free.add(square) }
  }

  free
}

test "a set lists, counts and finds the squares that it has" (set: Squares<3>) {
  expected = List.filled_by(size + 2, i => i - 1).filter(square => set.has(square))
  expect members(set) == expected and set.count() == expected.size
  expect set.is_empty() == expected.is_empty()
  if not set.is_empty() { expect set.lowest() == expected[0] }
}

test "a shift carries squares from word to word" (set: Squares<3>, step: Step) {
  for square in 0..size {
    expect set.forward(step).has(square) == set.has(square - step)
    expect set.backward(step).has(square) == set.has(square + step)
  }
}

test "a flood reaches the same squares as a walk" (seed: u64, stride: Step) {
  var rng = random.new(seed)
  free = random_floor(edit rng, stride)
  start = rng.choice(members(free)) else return
  var walked = Set.of([start]), pending: List<Int> = [start]
  while pending.pop() is some(square) {
    for next in [square - 1, square + 1, square - stride, square + stride] {
      if free.has(next) and not walked.has(next) {
        walked.add(next)
        pending.push(next)
      }
    }
  }

  expect members(Squares.only<3>(start).flood(free, stride)) == walked.keys().sorted()
}

test "only a chokepoint can split an area" (seed: u64, stride: Step) {
  var rng = random.new(seed)
  free = random_floor(edit rng, stride)
  area = Squares.only<3>(rng.choice(members(free)) else return).flood(free, stride)
  for square in members(area.without(area.chokepoints(stride))) {
    rest = area.without(Squares.only<3>(square))
    if not rest.is_empty() {
      expect Squares.only<3>(rest.lowest()).flood(rest, stride) == rest
    }
  }
}
