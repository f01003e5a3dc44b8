import ./rules { Point }

type BoardSize = Int where 1 <= it <= 4096

fn layout_of(size: Size) -> Layout {
  Layout { corner: Point { row: 0, column: 0 }, stride: 8, size }
}

test "unpacking undoes packing" (size: BoardSize, keeper: u16, places: List<(u16, Bool)>) {
  var barrels = Barrels<64>()
  for (place, is_lying) in places {
    square = size - 1 - Int(place) % size
    if barrels.all().has(square) { continue }
    if is_lying { barrels.lying.add(square) } else { barrels.upright.add(square) }
  }

  state = State { barrels, keeper: Int(keeper) % size }
  packing = Packing.new(layout_of(size), barrels)
  var key = List<u64>()
  packing.pack(state, edit key)
  expect key.size == packing.key_words and packing.unpack<64>(key) == state
}

test "on 128 squares, 8 barrels take one word and 17 take two" {
  (count, words) = each((8, 1), (9, 2), (17, 2), (18, 3))
  var barrels = Barrels<2>()
  for square in 0..count { barrels.lying.add(square) }
  expect Packing.new(layout_of(128), barrels).key_words == words
}
