// Sorts many lists that are laid end to end, most of which are short.

import sorted/numbers

// A list of up to this many keys is sorted without branching on them.
pub const few = 16

// No key may be negative, and there have to be `few` spare ones after the last list.
pub simd fn sort_each(edit keys: [Int], ends: [u32]) {
  var start = 0
  for end in ends {
    if end - start > few {
      if not keys[start..end].is_sorted() { numbers.sort_ints(edit keys[start..end]) }
    } else if end - start > 1 {
      sort_few(edit keys[start..start + few], end - start)
    }

    start = end
  }
}

// Sorts the first `size` keys. It reads the rest, but leaves them alone.
inline fn sort_few(edit keys: [Int], size: Int) {
  require 0 <= size <= few, keys.size == few

  // A key's place is the number of keys that are less. Repeats get the same place, so they leave
  // gaps, which are filled from the left.
  var unsorted = [0; few], places = [0; few], previous = 0
  for k in 0..few { unsorted[k] = keys[k] }
  for i in 0..size {
    key = replace(edit keys[i], 0)
    for k in 0..few { places[k] += Int(key < unsorted[k]) }
  }

  for i in 0..size { keys[places[i]] = unsorted[i] }
  for edit key in keys[..size] {
    previous = max(previous, key)
    key = previous
  }
}
