// Where each field of a key is, and what a Writer has written so far.
part of packing

spec fn offset_of(bits: FieldBits, number: Int) -> Int {
  claim 0 <= result <= 64 - bits

  if number <= 0 { return 0 }
  next = offset_of(bits, number - 1) + bits
  if next + bits > 64 { 0 } else { next }
}

spec fn word_of(bits: FieldBits, number: Int) -> Int {
  claim result >= 0

  if number <= 0 {
    0
  } else {
    word_of(bits, number - 1) + Int(offset_of(bits, number) == 0)
  }
}

spec fn cut(word: u64, at: Int, bits: FieldBits) -> Int {
  opaque

  if 0 <= at < 64 { Int((word >> at) & ((u64(1) <<% bits) -% 1)) } else { 0 }
}

spec fn is_clear_from(word: u64, at: Int) -> Bool {
  opaque

  at >= 64 or (at >= 0 and word >> at == 0)
}

spec fn field(key: [u64], bits: FieldBits, number: Int) -> Int {
  opaque

  cut(key.get(word_of(bits, number)) else 0, offset_of(bits, number), bits)
}

// These fields of the key are the set's squares.
spec fn lists<n>(key: [u64], bits: FieldBits, first: Int, count: Int, squares: Squares<n>) -> Bool {
  every s in 0..64 * n {
    squares.holds(s) == any j in first..first + count { field(key, bits, j) == s }
  }
}

spec fn is_below<n>(squares: Squares<n>, bits: FieldBits) -> Bool {
  every s in 0..64 * n {
    if squares.holds(s) { s < 1 << bits }
  }
}

spec fn Writer.has_put(self, first: Int, square: Int) -> Bool {
  any j in max(first, 0)..@fields.size { @fields[j] == square }
}

spec fn Writer.follows(self, before: Writer, keys: [u64]) -> Bool {
  @bits == before.bits
    and @earlier == before.earlier
    and @earlier.is_prefix_of(keys)
    and before.fields.is_prefix_of(@fields)
}

// Each field is in its place, either in a finished word or in the one that's being filled.
spec fn Writer.is_faithful(self, keys: [u64]) -> Bool {
  opaque

  (last, finished) = (@fields.size - 1, keys.size - @earlier.size)
  last >= 0
    and finished == word_of(@bits, last)
    and @used == offset_of(@bits, last) + @bits
    and is_clear_from(@word, @used)
    and every j, square in @fields {
      if word_of(@bits, j) < finished {
        cut(keys[@earlier.size + word_of(@bits, j)], offset_of(@bits, j), @bits) == square
      } else {
        word_of(@bits, j) == finished
          and offset_of(@bits, j) + @bits <= @used
          and cut(@word, offset_of(@bits, j), @bits) == square
      }
    }
}
