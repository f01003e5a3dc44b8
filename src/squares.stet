// Sets of squares as bitboards of n words, and flooding by shifts and carries.
//
// Squares are numbered row by row, a stride apart. The last column of each row is never floor, so a
// shift by one can't wrap from a row's floor onto the next row's.

// How far a shift may go, which is also the widest stride.
pub type Step = Int where 1 <= it <= 63

// Square s is bit s % 64 of word s / 64.
pub data Squares<n> { words: [u64; n] }

// What the claims mean by a square's being in a set.
pub spec fn Squares.holds<n>(self, square: Int) -> Bool {
  opaque

  claim if result { 0 <= square < 64 * n }

  0 <= square < 64 * n and has_bit(@words[square / 64], square % 64)
}

pub spec fn Squares.has_none<n>(self) -> Bool {
  every s in 0..64 * n { not @holds(s) }
}

pub spec fn Squares.starts_at<n>(self, square: Int) -> Bool {
  @holds(square) and every s in 0..square { not @holds(s) }
}

pub spec fn Squares.covers<n>(self, other: Squares<n>) -> Bool {
  every s in 0..64 * n {
    if other.holds(s) { @holds(s) }
  }
}

pub inline fn Squares.new<n>() -> Squares<n> {
  claim result.has_none()

  Squares { words: [u64(0); n] }
}

pub inline fn Squares.only<n>(square: Int) -> Squares<n> {
  require 0 <= square < 64 * n
  claim every other in 0..64 * n { result.holds(other) == (other == square) }

  // Choosing a value for every word keeps the set in registers, where an indexed store wouldn't.
  var set = Squares<n>()
  for i in 0..n {
    set.words[i] = if i == square >> 6 { u64(1) << (square & 63) } else { 0 }
  }

  set
}

// A square that's off the board is in no set.
pub inline fn Squares.has<n>(self, square: Int) -> Bool {
  claim result == @holds(square)

  0 <= square < 64 * n and (@words[square >> 6] >> (square & 63)) & 1 == 1
}

pub inline fn Squares.add<n>(edit self, square: Int) { self = @union(Squares.only<n>(square)) }

pub inline fn Squares.union<n>(self, other: Squares<n>) -> Squares<n> {
  claim every s in 0..64 * n { result.holds(s) == (@holds(s) or other.holds(s)) }

  @combine(other, (a, b) => a | b)
}

pub inline fn Squares.intersection<n>(self, other: Squares<n>) -> Squares<n> {
  claim every s in 0..64 * n { result.holds(s) == (@holds(s) and other.holds(s)) }

  @combine(other, (a, b) => a & b)
}

pub inline fn Squares.without<n>(self, other: Squares<n>) -> Squares<n> {
  claim every s in 0..64 * n { result.holds(s) == (@holds(s) and not other.holds(s)) }

  @combine(other, (a, b) => a & ~b)
}

inline fn Squares.combine<n>(
  self,
  other: Squares<n>,
  operation: fn(u64, u64) -> u64,
) -> Squares<n> {
  var set = Squares<n>()
  for i in 0..n { set.words[i] = operation(@words[i], other.words[i]) }
  set
}

pub inline fn Squares.is_empty<n>(self) -> Bool {
  claim result == @has_none()

  var bits: u64 = 0
  for word in @words { bits |= word }
  bits == 0
}

pub inline fn Squares.has_all<n>(self, other: Squares<n>) -> Bool {
  claim result == @covers(other)

  other.without(self).is_empty()
}

pub inline fn Squares.count<n>(self) -> Int { @words.sum(word => word.count_ones()) }

pub inline fn Squares.lowest<n>(self) -> Int {
  claim @starts_at(result)

  for i, word in @words {
    if word != 0 { return 64 * i + word.trailing_zeros() }
  }

  panic("an empty set has no lowest square")
}

// Visits the squares from lowest to highest.
pub inline fn Squares.each<n>(self, visit: fn(Int)) {
  for i, word in @words {
    var remaining = word
    while remaining != 0 {
      visit(64 * i + remaining.trailing_zeros())
      remaining &= remaining - 1
    }
  }
}

// Adds the step to every square's number.
pub inline fn Squares.forward<n>(self, step: Step) -> Squares<n> {
  claim every s in 0..64 * n { result.holds(s) == @holds(s - step) }

  var set = Squares<n>()
  set.words[0] = raised(@words[0], 0, step)
  for i in 1..n {
    invariant every s in 0..64 * i { set.holds(s) == @holds(s - step) }

    set.words[i] = raised(@words[i], @words[i - 1], step)
  }

  set
}

// Subtracts the step from every square's number.
pub inline fn Squares.backward<n>(self, step: Step) -> Squares<n> {
  claim every s in 0..64 * n { result.holds(s) == @holds(s + step) }

  var set = Squares<n>()
  for i in 1..n {
    invariant every s in 0..64 * (i - 1) { set.holds(s) == @holds(s + step) }

    set.words[i - 1] = lowered(@words[i - 1], @words[i], step)
  }

  set.words[n - 1] = lowered(@words[n - 1], 0, step)
  set
}

// Returns the squares that are a step past one set, and a step short of the other.
pub inline fn Squares.between<n>(behind: Squares<n>, ahead: Squares<n>, step: Int) -> Squares<n> {
  claim every s in 0..64 * n {
    result.holds(s) == (behind.holds(s - step) and ahead.holds(s + step))
  }

  if step > 0 {
    behind.forward(step).intersection(ahead.backward(step))
  } else {
    behind.backward(-step).intersection(ahead.forward(-step))
  }
}

inline fn raised(word: u64, below: u64, step: Step) -> u64 {
  claim every i in 0..64 {
    has_bit(result, i) == (has_bit(word, i - step) or has_bit(below, i - step + 64))
  } by bits

  (word <<% step) | (below >> (64 - step))
}

inline fn lowered(word: u64, above: u64, step: Step) -> u64 {
  claim every i in 0..64 {
    has_bit(result, i) == (has_bit(word, i + step) or has_bit(above, i + step - 64))
  } by bits

  (word >> step) | (above <<% (64 - step))
}

// Returns all the free squares that can be walked to from these, which have to be free themselves.
pub inline fn Squares.flood<n>(self, free: Squares<n>, stride: Step) -> Squares<n> {
  claim result.is_sealed(free, stride)
  claim if free.covers(self) { result.is_flood_of(self, free, stride) }

  var reached = self
  loop {
    invariant if free.covers(self) { @grows_to(reached, free, stride) }

    wide = reached.spread(free, stride)
    if reached.has_all(wide) { return wide }
    reached = wide.run_on(free, proof_only(stride))
  }
}

// Takes a step up or down, and then one to the left or right.
inline fn Squares.spread<n>(self, free: Squares<n>, stride: Step) -> Squares<n> {
  claim if free.covers(self) { @grows_to(result, free, stride) }
  claim if @covers(result) { result.is_sealed(free, stride) }

  tall = @union(@forward(stride)).union(@backward(stride)).intersection(free)
  prove if free.covers(self) { @grows_to(tall, free, stride) }
  tall.union(tall.forward(1)).union(tall.backward(1)).intersection(free)
}

// Goes right from each square, as far as the free ones in its word do.
inline fn Squares.run_on<n>(self, free: Squares<n>, stride: ProofOnly<Step>) -> Squares<n> {
  claim if free.covers(self) { @grows_to(result, free, stride) }

  filled = @fill_words(free)
  prove every area: Squares<n> {
    if free.covers(self) and area.covers(self) and area.is_sealed(free, stride) {
      area.covers(filled)
    }
  } by {
    prove every s in 0..64 * n {
      if filled.holds(s) { area.holds(s) }
    }
  }

  filled
}

inline fn Squares.fill_words<n>(self, free: Squares<n>) -> Squares<n> {
  claim result.covers(self)
  claim every s in 0..64 * n {
    if free.covers(self) and result.holds(s) {
      @holds(s) or (free.holds(s) and result.holds(s - 1))
    }
  }

  prove every i in 0..n {
    if free.covers(self) { @words[i] & ~free.words[i] == 0 }
  } by {
    covers_each_word(free, self, i)
  }

  @combine(free, fill_runs)
}

pub proof fn covers_each_word<n>(whole: Squares<n>, part: Squares<n>, i: Int) {
  require whole.covers(part), 0 <= i < n
  claim part.words[i] & ~whole.words[i] == 0

  prove every k in 0..64 {
    if has_bit(part.words[i], k) { has_bit(whole.words[i], k) }
  } by {
    prove part.holds(64 * i + k)
  }
}

pub spec fn Squares.touches<n>(self, square: Int, stride: Step) -> Bool {
  @holds(square - 1) or @holds(square + 1) or @holds(square - stride) or @holds(square + stride)
}

// No step onto a free square leaves this set, and so no walk does.
pub spec fn Squares.is_sealed<n>(self, free: Squares<n>, stride: Step) -> Bool {
  every s in 0..64 * n {
    if free.holds(s) and @touches(s, stride) { @holds(s) }
  }
}

// The larger set adds only squares that can be walked to: nothing seals them off from this one.
pub spec fn Squares.grows_to<n>(self, larger: Squares<n>, free: Squares<n>, stride: Step) -> Bool {
  larger.covers(self) and free.covers(larger) and every area: Squares<n> {
    if area.covers(self) and area.is_sealed(free, stride) { area.covers(larger) }
  }
}

// This has exactly the squares that can be walked to from the seeds.
pub spec fn Squares.is_flood_of<n>(
  self,
  seeds: Squares<n>,
  free: Squares<n>,
  stride: Step,
) -> Bool {
  seeds.grows_to(self, free, stride) and @is_sealed(free, stride)
}

// Returns every square whose loss might split this area in two. Around any other, the neighbors
// that are in the area form one unbroken arc, which is a way around it.
pub inline fn Squares.chokepoints<n>(self, stride: Step) -> Squares<n> {
  claim every s in 0..64 * n { result.holds(s) == @is_chokepoint(s, stride) }

  (north, south) = (@forward(stride), @backward(stride))
  (west, east) = (@forward(1), @backward(1))

  // Going clockwise, an arc starts at each neighbor that no corner joins to the one before it.
  at_north = north.without(west.intersection(north.forward(1)))
  at_east = east.without(north.intersection(north.backward(1)))
  at_south = south.without(east.intersection(south.backward(1)))
  at_west = west.without(south.intersection(south.forward(1)))
  prove every s in 0..64 * n { at_north.holds(s) == @starts_arc(s, -stride, -1) }
  prove every s in 0..64 * n { at_east.holds(s) == @starts_arc(s, 1, -stride) }
  prove every s in 0..64 * n { at_south.holds(s) == @starts_arc(s, stride, 1) }
  prove every s in 0..64 * n { at_west.holds(s) == @starts_arc(s, -1, stride) }

  // Keep the squares where at least two arcs start.
  in_both_halves = at_north.union(at_east).intersection(at_south.union(at_west))
  in_one_half = at_north.intersection(at_east).union(at_south.intersection(at_west))
  @intersection(in_both_halves.union(in_one_half))
}

// Spreads each seed up to the end of its run of free bits, which the carry of one addition does.
inline fn fill_runs(seeds: u64, free: u64) -> u64 {
  claim every i in 0..64 {
    if seeds & ~free == 0 {
      has_bit(result, i) == (has_bit(seeds, i) or (has_bit(free, i) and has_bit(result, i - 1)))
    }
  } by bits

  seeds | (free & ~(free +% seeds))
}

// The same, from one square.
pub spec fn Squares.is_reach_of<n>(self, keeper: Int, free: Squares<n>, stride: Step) -> Bool {
  @holds(keeper) and free.covers(self) and @is_sealed(free, stride) and every area: Squares<n> {
    if area.holds(keeper) and area.is_sealed(free, stride) { area.covers(self) }
  }
}

// Two arcs of neighbors start around this square.
pub spec fn Squares.is_chokepoint<n>(self, square: Int, stride: Step) -> Bool {
  north = @starts_arc(square, -stride, -1)
  east = @starts_arc(square, 1, -stride)
  south = @starts_arc(square, stride, 1)
  west = @starts_arc(square, -1, stride)
  @holds(square) and Int(north) + Int(east) + Int(south) + Int(west) >= 2
}

spec fn Squares.starts_arc<n>(self, square: Int, step: Int, previous: Int) -> Bool {
  @holds(square + step) and not (@holds(square + previous) and @holds(square + step + previous))
}
