// Packs a state into a key of a few words.
//
// A key lists square numbers, each in as few bits as the board needs: the keeper's, then the
// upright barrels' and then the lying ones', both in ascending order. No number is split between
// two words.
part proofs/packing

import ./board { Barrels, Layout, State }
import ./proofs/walks
import ./squares { Squares }

type FieldBits = Int where 1 <= it <= 12

pub type Packing {
  field_bits: FieldBits,
  upright_count: Size,
  lying_count: Size,
  pub readonly key_words: Size,
}

// The result suits every state that has as many barrels of each kind as these.
pub fn Packing.new<n>(layout: Layout, barrels: Barrels<n>) -> Packing {
  claim layout.size <= 1 << result.field_bits
  claim result.upright_count == barrels.upright.count()
    and result.lying_count == barrels.lying.count()

  field_bits = max(u64(layout.size - 1).bit_width(), 1)
  Packing {
    field_bits,
    upright_count: barrels.upright.count(),
    lying_count: barrels.lying.count(),
    key_words: (1 + barrels.all().count()).ceil_div(64 / field_bits),
  }
}

// Appends the state's key.
pub inline fn Packing.pack<n>(self, state: State<n>, edit keys: List<u64>) {
  claim (old keys).is_prefix_of(keys)
  claim if @suits(state) { @is_key_of(keys[old keys.size..], state) }

  var writer = Writer {
    bits: @field_bits,
    word: u64(state.keeper),
    used: @field_bits,
    earlier: proof_only(keys),
    fields: proof_only([state.keeper]),
  }

  prove if @suits(state) { writer.is_faithful(keys) }
  writer.put_all(state.barrels.upright, edit keys)
  writer.put_all(state.barrels.lying, edit keys)
  keys.push(writer.word)
  prove every j, square in writer.fields {
    if @suits(state) { field(keys[old keys.size..], @field_bits, j) == square }
  }

  prove if @suits(state) {
    lists(keys[old keys.size..], @field_bits, 1, @upright_count, state.barrels.upright)
  }
}

// A key whose last word is still being filled. Proofs also know what came before it, and what's in
// it.
type Writer {
  bits: FieldBits,
  word: u64,
  used: Int,
  earlier: ProofOnly<List<u64>>,
  fields: ProofOnly<List<Int>>,
}

inline fn Writer.put_all<n>(edit self, squares: Squares<n>, edit keys: List<u64>) {
  proved require @earlier.is_prefix_of(keys)
  spec fits = (old self).is_faithful(old keys) and is_below(squares, old @bits)
  claim @follows(old self, keys) and if fits { @is_faithful(keys) }
  claim @fields.size == old @fields.size + squares.count()
  claim every s in 0..64 * n { squares.holds(s) == @has_put(old @fields.size, s) }

  for i, word in squares.words {
    invariant @fields.size == old @fields.size + squares.words[..i].sum(each => each.count_ones())
    invariant every s in 0..64 * n {
      (s < 64 * i and squares.holds(s)) == @has_put(old @fields.size, s)
    }

    prove every k in 0..64 { has_bit(word, k) == squares.holds(64 * i + k) }
    @put_word(64 * i, word, edit keys)
  }
}

inline fn Writer.put_word(edit self, first: Int, word: u64, edit keys: List<u64>) {
  proved require @earlier.is_prefix_of(keys)
  spec fits = (old self).is_faithful(old keys) and every k in 0..64 {
    if has_bit(word, k) { first + k < 1 << old @bits }
  }

  claim @follows(old self, keys) and if fits { @is_faithful(keys) }
  claim @fields.size == old @fields.size + word.count_ones()
  claim every s: Int { has_bit(word, s - first) == @has_put(old @fields.size, s) }

  var remaining = word
  while remaining != 0 {
    invariant @follows(old self, keys) and if fits { @is_faithful(keys) }
    invariant @fields.size + remaining.count_ones() == old @fields.size + word.count_ones()
    invariant every s: Int {
      has_bit(word, s - first) == (has_bit(remaining, s - first) or @has_put(old @fields.size, s))
    }

    @put(first + pop_lowest(edit remaining), edit keys)
  }
}

inline fn pop_lowest(edit word: u64) -> Int {
  proved require word != 0
  claim has_bit(old word, result) and word.count_ones() == (old word).count_ones() - 1
  claim every k in 0..64 { has_bit(word, k) == (has_bit(old word, k) and k != result) }

  lowest = word.trailing_zeros()
  word &= word - 1
  lowest
}

inline fn Writer.put(edit self, square: Int, edit keys: List<u64>) {
  proved require @earlier.is_prefix_of(keys)
  claim @follows(old self, keys) and @fields == old @fields + [square]
  claim if (old self).is_faithful(old keys) and square < 1 << @bits { @is_faithful(keys) }

  if @used + @bits > 64 {
    keys.push(@word)
    (@word, @used) = (0, 0)
  }

  @word = with_field(@word, @used, @bits, u64(square))
  @used += @bits
  @fields = proof_only(@fields + [square])
}

inline fn with_field(word: u64, used: Int, bits: FieldBits, square: u64) -> u64 {
  spec fits = 0 <= used and used + bits <= 64 and is_clear_from(word, used) and square < 1 << bits
  claim if fits {
    is_clear_from(result, used + bits) and cut(result, used, bits) == square
  } by bits

  claim every at in 0..64 {
    if fits and at + bits <= used { cut(result, at, bits) == cut(word, at, bits) }
  } by bits

  word | (square << used)
}

pub fn Packing.unpack<n>(self, key: [u64]) -> State<n> {
  // This undoes `pack`, and so no two states have the same key.
  claim every state: State<n> {
    if @is_key_of(key, state) { result == state }
  }

  var upright = Squares<n>(), lying = Squares<n>(), at = 0, used: Int = @field_bits
  for i in 0..@upright_count + @lying_count {
    invariant at == word_of(@field_bits, i) and used == offset_of(@field_bits, i) + @field_bits
    invariant lists(key, @field_bits, 1, min(i, @upright_count), upright)
    invariant lists(key, @field_bits, 1 + @upright_count, max(i - @upright_count, 0), lying)

    if used + @field_bits > 64 { (at, used) = (at + 1, 0) }
    square = field_at(key[at], used, @field_bits)
    prove square == field(key, @field_bits, i + 1)
    if i < @upright_count { upright.add(square) } else { lying.add(square) }
    used += @field_bits
  }

  prove every state: State<n> {
    if @is_key_of(key, state) { state.barrels == Barrels { upright, lying } }
  } by {
    walks.same_squares_are_equal(upright, state.barrels.upright)
    walks.same_squares_are_equal(lying, state.barrels.lying)
  }

  State { barrels: Barrels { upright, lying }, keeper: field_at(key[0], 0, @field_bits) }
}

inline fn field_at(word: u64, at: Int, bits: FieldBits) -> Int {
  claim result == cut(word, at, bits)

  Int((word >> at) & ((u64(1) << bits) - 1))
}

// The state has as many barrels of each kind as were planned for, and its squares fit their fields.
pub spec fn Packing.suits<n>(self, state: State<n>) -> Bool {
  state.barrels.upright.count() == @upright_count
    and state.barrels.lying.count() == @lying_count
    and state.keeper < 1 << @field_bits
    and is_below(state.barrels.upright, @field_bits)
    and is_below(state.barrels.lying, @field_bits)
}

pub spec fn Packing.is_key_of<n>(self, key: [u64], state: State<n>) -> Bool {
  field(key, @field_bits, 0) == state.keeper
    and lists(key, @field_bits, 1, @upright_count, state.barrels.upright)
    and lists(key, @field_bits, 1 + @upright_count, @lying_count, state.barrels.lying)
}
