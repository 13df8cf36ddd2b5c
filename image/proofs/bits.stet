// What the bits of some bytes and of a word are, one at a time, and how loads and bit counts relate
// to that. Only proofs use this module.

// Bits are numbered from the lowest of the first byte. Those outside the bytes are 0.
pub spec fn bit_at(bytes: [u8], i: Int) -> Int {
  opaque

  claim 0 <= result <= 1
  claim if i < 0 or i >= bytes.size * 8 { result == 0 }

  if 0 <= i < bytes.size * 8 { Int((bytes[i >> 3] >> (i & 7)) & 1) } else { 0 }
}

pub spec fn ones_before(bytes: [u8], i: Int) -> Int {
  claim 0 <= result <= max(i, 0)

  if i <= 0 { 0 } else { ones_before(bytes, i - 1) + bit_at(bytes, i - 1) }
}

pub spec fn bit_of(word: u64, k: Int) -> Int {
  opaque

  claim 0 <= result <= 1

  if 0 <= k < 64 { Int((word >> k) & 1) } else { 0 }
}

pub spec fn ones_below(word: u64, k: Int) -> Int {
  claim 0 <= result <= max(k, 0)

  if k <= 0 { 0 } else { ones_below(word, k - 1) + bit_of(word, k - 1) }
}

// Whether a position has the set bit with n set bits below it.
pub spec fn is_nth_set_bit(word: u64, n: Int, position: Int) -> Bool {
  0 <= position < 64 and bit_of(word, position) == 1 and ones_below(word, position) == n
}

// Whether a word has the bits from `start` on, as far as one load reaches, and then zeros.
pub spec fn is_window(word: u64, bytes: [u8], start: Int) -> Bool {
  opaque

  every k in 0..64 {
    bit_of(word, k) == if k < 64 - start % 8 { bit_at(bytes, start + k) } else { 0 }
  }
}

pub proof fn ones_before_rise(bytes: [u8], i: Int, j: Int) {
  require i <= j
  claim ones_before(bytes, i) <= ones_before(bytes, j) <= ones_before(bytes, i) + j - i
}

pub proof fn ones_below_rise(word: u64, i: Int, j: Int) {
  require i <= j
  claim ones_below(word, i) <= ones_below(word, j) <= ones_below(word, i) + j - i
}

pub proof fn masked_count(word: u64, k: Int) {
  require 0 <= k < 64
  claim (word & ((u64(1) << k) - 1)).count_ones() == ones_below(word, k)

  if k > 0 { masked_count(word, k - 1) }
}

pub proof fn whole_count(word: u64) { claim word.count_ones() == ones_below(word, 64) }

pub proof fn inverted_count(word: u64, k: Int) {
  require 0 <= k < 64
  claim ones_below(~word, k) == k - ones_below(word, k)

  if k > 0 {
    inverted_count(word, k - 1)
    prove bit_of(~word, k - 1) == 1 - bit_of(word, k - 1)
  }
}

proof fn shifted_bit(word: u64, by: Int, k: Int) {
  require 0 <= by < 64, 0 <= k < 64
  claim bit_of(word >> by, k) == bit_of(word, by + k)
}

proof fn loaded_bit(bytes: [u8], at: Int, k: Int) {
  require 0 <= at, at + 8 <= bytes.size, 0 <= k < 64
  claim bit_of(bytes.load_le64(at), k) == bit_at(bytes, at * 8 + k)

  prove (bytes.load_le64(at) >> k) & 1 == (bytes[at + (k >> 3)] >> (k & 7)) & 1 by { cases k }
}

// A load that's shifted by less than a byte is a window, and so is the last load at any shift.
pub proof fn load_is_window(bytes: [u8], at: Int, by: Int) {
  require 0 <= at, at + 8 <= bytes.size, 0 <= by < 64, by < 8 or at + 8 == bytes.size
  claim is_window(bytes.load_le64(at) >> by, bytes, at * 8 + by)

  word = bytes.load_le64(at)
  start = at * 8 + by
  prove every k in 0..64 {
    bit_of(word >> by, k) == if k < 64 - start % 8 { bit_at(bytes, start + k) } else { 0 }
  } by {
    shifted_bit(word, by, k)
    if by + k < 64 { loaded_bit(bytes, at, by + k) } else { unfold bit_of(word, by + k) }
  }
}

pub proof fn zero_is_last_window(bytes: [u8], start: Int) {
  require start >= bytes.size * 8
  claim is_window(0, bytes, start)
}

pub proof fn window_bit(word: u64, bytes: [u8], start: Int, k: Int) {
  require is_window(word, bytes, start), 0 <= k < 64
  claim bit_of(word, k) == if k < 64 - start % 8 { bit_at(bytes, start + k) } else { 0 }
}

pub proof fn window_count(word: u64, bytes: [u8], start: Int, k: Int) {
  require is_window(word, bytes, start), 0 <= start, 0 <= k <= 64 - start % 8
  claim ones_before(bytes, start + k) == ones_before(bytes, start) + ones_below(word, k)

  if k > 0 { window_count(word, bytes, start, k - 1) }
}

// A window's set bit is one of the bytes' too.
pub proof fn window_set_bit(word: u64, bytes: [u8], start: Int, n: Int, position: Int) {
  require is_window(word, bytes, start), 0 <= start, is_nth_set_bit(word, n, position)
  claim bit_at(bytes, start + position) == 1
  claim ones_before(bytes, start + position) == ones_before(bytes, start) + n

  window_count(word, bytes, start, position)
}

pub proof fn word_count(bytes: [u8], number: Int) {
  require 0 <= number, number * 8 + 8 <= bytes.size
  claim is_window(bytes.load_le64(number * 8), bytes, number * 64)
  claim ones_before(bytes, number * 64 + 64)
    == ones_before(bytes, number * 64) + bytes.load_le64(number * 8).count_ones()

  word = bytes.load_le64(number * 8)
  load_is_window(bytes, number * 8, 0)
  window_count(word, bytes, number * 64, 64)
}

pub proof fn lowest_set_bit(word: u64) {
  require word != 0
  claim is_nth_set_bit(word, 0, word.trailing_zeros())

  k = word.trailing_zeros()
  prove k < 64 and (word >> k) & 1 == 1 and word & ((u64(1) << k) - 1) == 0
}

proof fn masked_bit(word: u64, width: Int, k: Int) {
  require 0 <= width < 64, 0 <= k < 64
  claim bit_of(word & ((u64(1) << width) - 1), k) == if k < width { bit_of(word, k) } else { 0 }
}

proof fn same_bits(a: u64, b: u64) {
  require every k in 0..64 { bit_of(a, k) == bit_of(b, k) }
  claim a == b
}

// A field reads the same from an earlier window, if it ends within that one's first 57 bits.
pub proof fn windows_agree(early: u64, late: u64, bytes: [u8], start: Int, gap: Int, width: Int) {
  require is_window(early, bytes, start), is_window(late, bytes, start + gap)
  require 0 <= start, 0 <= gap, 0 < width, gap + width <= 57

  mask = (u64(1) << width) - 1
  claim (early >> gap) & mask == late & mask

  prove every k in 0..64 { bit_of((early >> gap) & mask, k) == bit_of(late & mask, k) } by {
    masked_bit(early >> gap, width, k)
    masked_bit(late, width, k)
    if k < width { shifted_bit(early, gap, k) }
  }

  same_bits((early >> gap) & mask, late & mask)
}
