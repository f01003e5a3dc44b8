// Packs a state into a key of a few words.
//
// A key lists square numbers, each in as few bits as the board needs: the keeper's, then the
// upright barrels' and then the lying ones', both in ascending order. No number is split between
// two words.
import ./board { Barrels, Layout, State }
import ./squares { Squares }

type FieldBits = Int where 1 <= it <= 12

pub type Packing {
  field_bits: FieldBits,
  upright_count: Size,
  lying_count: Size,
  pub readonly key_words: Size,
}

// The result suits every state that has as many barrels of each kind as these.
pub fn Packing.new<n>(layout: Layout, barrels: Barrels<n>) -> Packing {
  field_bits = max(u64(layout.size - 1).bit_width(), 1)
  Packing {
    field_bits,
    upright_count: barrels.upright.count(),
    lying_count: barrels.lying.count(),
    key_words: (1 + barrels.all().count()).ceil_div(64 / field_bits),
  }
}

// Appends the state's key.
pub inline fn Packing.pack<n>(self, state: State<n>, edit keys: List<u64>) {
  var word = u64(state.keeper), used: Int = @field_bits
  state.barrels.each((square, _) => {
    if used + @field_bits > 64 {
      keys.push(word)
      (word, used) = (0, 0)
    }

    word |= u64(square) << used
    used += @field_bits
  })

  keys.push(word)
}

pub fn Packing.unpack<n>(self, key: [u64]) -> State<n> {
  mask = (u64(1) << @field_bits) - 1
  var upright = Squares<n>(), lying = Squares<n>(), at = 0, used: Int = @field_bits
  for i in 0..@upright_count + @lying_count {
    if used + @field_bits > 64 { (at, used) = (at + 1, 0) }
    square = Int((key[at] >> used) & mask)
    if i < @upright_count { upright.add(square) } else { lying.add(square) }
    used += @field_bits
  }

  State { barrels: Barrels { upright, lying }, keeper: Int(key[0] & mask) }
}
