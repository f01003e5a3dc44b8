// How much memory the searches may take, and the sizes with which they count it.
import bytes

// Without --max-states, a search for a solution stops at as many states as the plain one fits in
// this many bytes.
pub const solution_budget = 1_000_000_000

// Without --max-states, a search for a par stays within this many.
pub const par_budget = 1_500_000_000

pub const word_bytes = bytes_each(u64(0))

// Returns the size of each item in a list of the sample's type. It's meant for constants, so that
// they follow any change to that type.
pub fn bytes_each<T: Plain>(sample: T) -> Int {
  // With so many items, the division drops the few bytes that the list itself takes.
  count = 1024
  (bytes.memory_size(List.filled(count, sample)) else panic("it can't be measured")) / count
}

expect word_bytes == 8 and bytes_each(true) == 1 and bytes_each([u32(0); 3]) == 12
