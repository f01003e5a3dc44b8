// Every state that a search has met, with the best known way to reach it.
//
// The records lie end to end in one list, and each is a packed key followed by one word for its
// route. A hash table with open addressing finds them. Its slots have only 32 bits: the low ones
// hold the state's id plus one, and whichever are left hold part of the hash, so that a probe
// seldom has to read another state's record.
import ./memory

// With more states than this, the table would need more slots than 32 bits can number.
pub const max_states = 3_000_000_000

const empty: u32 = 0
const slot_bytes = memory.bytes_each(empty)
const initial_slots = 16
const prefetch_distance = 16

// States are numbered from 0, in the order in which they were added.
pub type StateId = u32

pub data Route { parent: StateId, pushes: u32 }

// The number of slots is a power of two, and at least a quarter of them are empty.
pub type StateTable {
  key_words: Size,
  records: List<u64>,
  slots: List<u32>,
  pub readonly size: Size,
}

pub fn StateTable.new(key_words: Size) -> StateTable {
  StateTable { key_words, records: [], slots: List.filled(initial_slots, empty), size: 0 }
}

pub fn StateTable.bytes(self) -> Int {
  memory.word_bytes * @records.size + slot_bytes * @slots.size
}

// Mixes words into a hash. The factor is 2^64 over the golden ratio.
pub inline fn hash(words: [u64], seed: u64 = 1) -> u64 {
  factor = u64(0x9e37_79b9_7f4a_7c15)
  var mixed = seed *% factor
  for word in words {
    mixed = ((mixed ^ word) *% factor) ^ (mixed ^ word).mul_high(factor)
  }

  mixed
}

pub inline fn StateTable.key(self, id: StateId) -> [u64] {
  @records[@route_index(id) - @key_words..@route_index(id)]
}

pub inline fn StateTable.route(self, id: StateId) -> Route {
  word = @records[@route_index(id)]
  Route { parent: u32(word >> 32), pushes: u32.wrap(word) }
}

pub inline fn StateTable.set_route(edit self, id: StateId, route: Route) {
  @records[@route_index(id)] = route.word()
}

// Starts fetching the slot that a later `find` will read first.
pub inline fn StateTable.prefetch(self, key: [u64]) { @slots.prefetch(@home_slot(hash(key))) }

pub fn StateTable.find(self, key: [u64]) -> StateId? {
  // A shared hash alone never makes two states one.
  claim if result is some(id) { @key(id) == key }

  hashed = hash(key)
  var slot = @home_slot(hashed)
  while @slots[slot] != empty {
    if @slots[slot] & ~@id_mask() == @tag(hashed) {
      id = (@slots[slot] & @id_mask()) - 1
      if @key(id) == key { return id }
    }

    slot = (slot + 1) & (@slots.size - 1)
  }

  none
}

// Adds a key that isn't in the table yet.
pub fn StateTable.add(edit self, key: [u64], route: Route) -> StateId {
  require key.size == @key_words, @size < max_states

  if @size >= @slots.size / 4 * 3 { @grow() }
  id = u32(@size)
  @records.extend(key)
  @records.push(route.word())
  @size += 1
  @fill_slot(id)
  id
}

fn StateTable.grow(edit self) {
  // The slots are rebuilt from the records, so the old ones can be freed first.
  slot_count = 2 * @slots.size
  @slots = []
  @slots = List.filled(slot_count, empty)
  for id in 0..@size {
    if id + prefetch_distance < @size { @prefetch(@key(u32(id + prefetch_distance))) }
    @fill_slot(u32(id))
  }
}

inline fn StateTable.fill_slot(edit self, id: StateId) {
  hashed = hash(@key(id))
  var slot = @home_slot(hashed)
  while @slots[slot] != empty { slot = (slot + 1) & (@slots.size - 1) }
  @slots[slot] = @tag(hashed) | (id + 1)
}

inline fn Route.word(self) -> u64 { (u64(@parent) << 32) | u64(@pushes) }

inline fn StateTable.route_index(self, id: StateId) -> Int {
  Int(id) * (@key_words + 1) + @key_words
}

inline fn StateTable.id_mask(self) -> u32 { u32(@slots.size - 1) }

inline fn StateTable.home_slot(self, hashed: u64) -> Int { Int(u32.wrap(hashed) & @id_mask()) }

inline fn StateTable.tag(self, hashed: u64) -> u32 { u32(hashed >> 32) & ~@id_mask() }
