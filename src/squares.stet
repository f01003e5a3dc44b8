// Sets of squares as bitboards of n words, and flooding by shifts and carries.
//
// Squares are numbered row by row, a stride apart. The last column of each row is never floor, so a
// shift by one can't wrap from a row's floor onto the next row's.

// How far a shift may go, which is also the widest stride.
pub type Step = Int where 1 <= it <= 63

// Square s is bit s % 64 of word s / 64.
pub data Squares<n> { words: [u64; n] }

pub inline fn Squares.new<n>() -> Squares<n> { Squares { words: [u64(0); n] } }

pub inline fn Squares.only<n>(square: Int) -> Squares<n> {
  require 0 <= square < 64 * n

  // Choosing a value for every word keeps the set in registers, where an indexed store wouldn't.
  var set = Squares<n>()
  for i in 0..n {
    set.words[i] = if i == square >> 6 { u64(1) << (square & 63) } else { 0 }
  }

  set
}

// A square that's off the board is in no set.
pub inline fn Squares.has<n>(self, square: Int) -> Bool {
  0 <= square < 64 * n and (@words[square >> 6] >> (square & 63)) & 1 == 1
}

pub inline fn Squares.add<n>(edit self, square: Int) { self = @union(Squares.only<n>(square)) }

pub inline fn Squares.union<n>(self, other: Squares<n>) -> Squares<n> {
  @combine(other, (a, b) => a | b)
}

pub inline fn Squares.intersection<n>(self, other: Squares<n>) -> Squares<n> {
  @combine(other, (a, b) => a & b)
}

pub inline fn Squares.without<n>(self, other: Squares<n>) -> Squares<n> {
  @combine(other, (a, b) => a & ~b)
}

inline fn Squares.combine<n>(
  self,
  other: Squares<n>,
  operation: fn(u64, u64) -> u64,
) -> Squares<n> {
  var set = Squares<n>()
  for i in 0..n { set.words[i] = operation(@words[i], other.words[i]) }
  set
}

pub inline fn Squares.is_empty<n>(self) -> Bool {
  var bits: u64 = 0
  for word in @words { bits |= word }
  bits == 0
}

pub inline fn Squares.has_all<n>(self, other: Squares<n>) -> Bool { other.without(self).is_empty() }

pub inline fn Squares.count<n>(self) -> Int { @words.sum(word => word.count_ones()) }

pub inline fn Squares.lowest<n>(self) -> Int {
  for i, word in @words {
    if word != 0 { return 64 * i + word.trailing_zeros() }
  }

  panic("an empty set has no lowest square")
}

// Visits the squares from lowest to highest.
pub inline fn Squares.each<n>(self, visit: fn(Int)) {
  for i, word in @words {
    var remaining = word
    while remaining != 0 {
      visit(64 * i + remaining.trailing_zeros())
      remaining &= remaining - 1
    }
  }
}

// Adds the step to every square's number.
pub inline fn Squares.forward<n>(self, step: Step) -> Squares<n> {
  var set = Squares<n>()
  set.words[0] = @words[0] <<% step
  for i in 1..n {
    set.words[i] = (@words[i] <<% step) | (@words[i - 1] >> (64 - step))
  }

  set
}

// Subtracts the step from every square's number.
pub inline fn Squares.backward<n>(self, step: Step) -> Squares<n> {
  var set = Squares<n>()
  for i in 1..n {
    set.words[i - 1] = (@words[i - 1] >> step) | (@words[i] <<% (64 - step))
  }

  set.words[n - 1] = @words[n - 1] >> step
  set
}

// Returns all the free squares that can be walked to from these, which have to be free themselves.
pub inline fn Squares.flood<n>(self, free: Squares<n>, stride: Step) -> Squares<n> {
  var reached = self
  loop {
    vertical = reached.union(reached.forward(stride)).union(reached.backward(stride))
    tall = vertical.intersection(free)
    wide = tall.union(tall.forward(1)).union(tall.backward(1)).intersection(free)
    if reached.has_all(wide) { return wide }
    reached = wide.combine(free, fill_runs)
  }
}

// Returns every square whose loss might split this area in two. Around any other, the neighbors
// that are in the area form one unbroken arc, which is a way around it.
pub inline fn Squares.chokepoints<n>(self, stride: Step) -> Squares<n> {
  (north, south) = (@forward(stride), @backward(stride))
  (west, east) = (@forward(1), @backward(1))

  // Going clockwise, an arc starts at each neighbor that no corner joins to the one before it.
  at_north = north.without(west.intersection(north.forward(1)))
  at_east = east.without(north.intersection(north.backward(1)))
  at_south = south.without(east.intersection(south.backward(1)))
  at_west = west.without(south.intersection(south.forward(1)))

  // Keep the squares where at least two arcs start.
  in_both_halves = at_north.union(at_east).intersection(at_south.union(at_west))
  in_one_half = at_north.intersection(at_east).union(at_south.intersection(at_west))
  @intersection(in_both_halves.union(in_one_half))
}

// Spreads each seed up to the end of its run of free bits, which the carry of one addition does.
inline fn fill_runs(seeds: u64, free: u64) -> u64 {
  claim every i in 0..64 {
    if seeds & ~free == 0 {
      bit(result, i) == (bit(seeds, i) or (bit(free, i) and bit(result, i - 1)))
    }
  } by bits

  seeds | (free & ~(free +% seeds))
}

spec fn bit(word: u64, i: Int) -> Bool { 0 <= i < 64 and (word >> i) & 1 == 1 }

// Two words are enough to have a seam, which is where a shift would go wrong.
pub proof fn shifts_move_every_square(set: Squares<2>, step: Step, square: Int) {
  require 0 <= square < 128
  claim set.forward(step).has(square) == set.has(square - step) by bits
  claim set.backward(step).has(square) == set.has(square + step) by bits
}
