// The boundaries of lists that are laid end to end. There's a bit for each item, which is set if
// that item is the last of its list, so no list can be empty.
//
//   varint    how many items there are
//   the rest  their bits, lowest first, in little-endian words of 64, padded with zeros
//
// The bits are read in place. Small tables find a list from an item, and an item from a list.
// They're made as the bits are opened, which takes no longer than checking saved ones would.

part proofs/bounds

import cursor { Cursor }
import leb128
import ./bit_string { BitString }
import ./damage { Damaged, insist }
import ./packed
import ./proofs/bits { bit_at, is_nth_set_bit, ones_before, ones_below }
import ./ramp { Ramp }
import ./span { Span }

// Items are counted in u32s.
pub const max_items = (1 << 31) - 1

// Samples are at most this many bits apart on average, so one load usually spans the gap.
const sample_gap = 44

type SampleBits = Int where 0 <= it <= 5

pub type Bounds {
  pub readonly item_count: Size,
  pub readonly list_count: Size,
  words: [u8],
  // How many lists end before each word, and then the total.
  ends_before: List<u32>,
  // Where one list in 2^sample_bits starts, and then where the last list ends.
  samples: List<u32>,
  sample_bits: SampleBits,
  starts: Ramp,
}
  claim @item_count <= max_items and @words.size == @item_count.ceil_div(64) * 8
  // The last item ends the last list.
  claim @item_count == 0 or bit_at(@words, @item_count - 1) == 1
  claim @list_count == ones_before(@words, @item_count) == ones_before(@words, @words.size * 8)
  // The tables agree with the bits.
  claim @ends_before.size == @words.size / 8 + 1 and counts_ends(@ends_before, @words)
  claim @samples.size == (@list_count >> @sample_bits) + 2
  claim samples_starts(@samples, @samples.size - 1, @words, @sample_bits)
  claim @samples[@samples.size - 1] == @item_count

// The list that an item is in, going by the bits alone.
pub spec fn Bounds.list_at(self, item: Int) -> Int {
  claim 0 <= result <= max(item, 0)

  ones_before(@words, item)
}

// The first item that isn't in an earlier list, or else the end.
pub spec fn Bounds.first_of(self, list: Int) -> Int {
  opaque

  claim 0 <= result <= @item_count
  claim result == 0 or @list_at(result - 1) < list
  claim result == @item_count or @list_at(result) >= list

  range_list(0, @item_count).find_where(item => @list_at(item) >= list) else @item_count
}

pub fn put(edit out: List<u8>, bits: BitString) {
  leb128.put(edit out, u64(bits.size))
  end = out.size + bits.size.ceil_div(64) * 8
  out.extend(bits.padded())
  out.grow_to(end, 0)
}

pub fn read(edit input: Cursor) -> Bounds {
  item_count = input.varint_size()
  insist(item_count <= max_items)
  word_count = item_count.ceil_div(64)
  words = input.bytes(word_count * 8)

  // The last item has to end a list, and nothing may come after it.
  if item_count > 0 {
    insist(words.load_le64(words.size - 8) >> ((item_count - 1) % 64) == 1)
    proof last_word_ends(words, item_count)
  }

  var ends_before = List.filled(word_count + 1, u32(0)), list_count = 0
  for word in 0..word_count {
    invariant list_count == ones_before(words, word * 64)
    invariant every k in 0..word + 1 { ends_before[k] == ones_before(words, k * 64) }

    proof bits.word_count(words, word)
    list_count += words.load_le64(word * 8).count_ones()
    ends_before[word + 1] = u32(list_count)
  }

  sample_bits = min(u64(list_count * sample_gap / (2 * item_count + 1)).bit_width(), 5)
  samples = sample_starts(words, sample_bits, u32(item_count))

  // Lists of about one item, as a pair's objects usually are, need fewer points.
  starts = Ramp.new(list_count, if sample_bits == 5 { 11 } else { 7 }, list => {
    samples.get(list >> sample_bits) else fail Damaged.malformed
  })

  Bounds { item_count, list_count, words, ends_before, samples, sample_bits, starts }
}

simd fn sample_starts(words: [u8], sample_bits: SampleBits, item_count: u32) -> List<u32> {
  require words.size <= (max_items + 1) / 8
  claim result.size == (ones_before(words, words.size / 8 * 64) >> sample_bits) + 2
  claim samples_starts(result, result.size - 1, words, sample_bits)
  claim result[result.size - 1] == item_count

  var samples: List<u32> = [0], to_skip = (1 << sample_bits) - 1
  for number in 0..words.size / 8 {
    invariant samples.size << sample_bits == ones_before(words, number * 64) + to_skip + 1

    word = words.load_le64(number * 8)
    ends = word.count_ones()
    proof bits.word_count(words, number)
    while to_skip < ends {
      invariant samples.size > 0 and 0 <= to_skip < ends + (1 << sample_bits)
      invariant samples.size << sample_bits == ones_before(words, number * 64) + to_skip + 1
      invariant every k in 0..samples.size { is_start(words, k << sample_bits, samples[k]) }

      proof bits.window_set_bit(word, words, number * 64, to_skip, nth_set_bit(word, to_skip))
      samples.push(u32(number * 64 + nth_set_bit(word, to_skip) + 1))
      to_skip += 1 << sample_bits
    }

    to_skip -= ends
  }

  samples.push(item_count)
  samples
}

// Returns how many bytes the boundaries of some items take, including their header.
pub fn full_size(item_count: Size) -> Int {
  packed.varint_size(item_count) + item_count.ceil_div(64) * 8
}

// Returns 1 if the item is the last of its list, and otherwise 0.
pub inline fn Bounds.end_bit(self, item: Int) -> Int {
  require 0 <= item < @item_count
  claim result == @list_at(item + 1) - @list_at(item) and 0 <= result <= 1
  claim never panics

  Int((@words[item >> 3] >> (item & 7)) & 1)
}

// Returns the number of the list that holds an item.
pub inline fn Bounds.list_of(self, item: Int) -> Int {
  require 0 <= item < @item_count
  claim result == @list_at(item)
  claim never panics

  earlier_bits = @word(item >> 6) & ((u64(1) << (item & 63)) - 1)
  proof {
    @ends_are_counted(item >> 6)
    bits.window_count(@word(item >> 6), @words, (item >> 6) * 64, item & 63)
    bits.masked_count(@word(item >> 6), item & 63)
  }

  Int(@ends_before[item >> 6]) + earlier_bits.count_ones()
}

// Visits the list of each of some items that isn't the last of its list.
pub inline fn Bounds.each_inner_item(self, items: Span, visit: fn(Int)) {
  for at in items.start..items.end by 56 {
    var inner = ~@bits_from(at) & ((u64(1) << min(items.end - at, 56)) - 1)
    while inner != 0 {
      visit(@list_of(at + inner.trailing_zeros()))
      inner &= inner - 1
    }
  }
}

// Returns the positions of a list's items.
pub inline fn Bounds.span(self, list: Int) -> Span {
  require 0 <= list < @list_count
  claim result.start == @first_of(list) and result.end == @first_of(list + 1)
  claim result.start < result.end
  claim never panics

  start = @start_of(list)
  ends = @bits_from(start)
  proof if ends != 0 {
    bits.lowest_set_bit(ends)
    bits.window_set_bit(ends, @words, start, 0, ends.trailing_zeros())
    @start_is_first(list + 1, start + ends.trailing_zeros() + 1)
  }

  Span { start, end: if ends != 0 { start + ends.trailing_zeros() + 1 } else { @far_end_of(list) } }
}

// Returns where a list starts. A list after the last would start at the end.
pub inline fn Bounds.start_of(self, list: Int) -> Int {
  require 0 <= list <= @list_count
  claim result == @first_of(list)
  claim never panics

  sample = Int(@samples[list >> @sample_bits])
  proof @sample_is_start(list >> @sample_bits)
  to_skip = list & ((1 << @sample_bits) - 1)
  ends = @bits_from(sample)
  if @sample_bits == 5 {
    // Nearly every list has one item, so skip one for each, and then the few others among them.
    at_least = to_skip + zeros_below(ends, to_skip + zeros_below(ends, to_skip))
    if at_least < 57 and at_least == to_skip + zeros_below(ends, at_least) {
      proof skipping_stops_at_a_set_bit(
        ends,
        to_skip,
        to_skip + zeros_below(ends, to_skip),
        at_least,
      )
      proof @start_after_sample(list, ends, at_least)
      return sample + at_least
    }
  }

  starts = (ends <<% 1) | 1
  if starts.count_ones() <= to_skip { return @far_end_of(list - 1) }
  gap = if @sample_bits > 2 { nth_set_bit(starts, to_skip) } else { early_set_bit(starts, to_skip) }
  proof starts_follow_ends(ends, to_skip, gap)
  proof @start_after_sample(list, ends, gap)
  sample + gap
}

inline fn zeros_below(word: u64, position: Int) -> Int {
  claim result == position - ones_below(word, position)

  proof if 0 <= position < 64 {
    bits.masked_count(~word, position)
    bits.inverted_count(word, position)
  }

  (~word & ((u64(1) << position) - 1)).count_ones()
}

// Returns where a list ends, however far that is from the sample before it.
simd fn Bounds.far_end_of(self, list: Int) -> Int {
  proved require 0 <= list < @list_count
  claim result == @first_of(list + 1)
  claim never panics

  var low = Int(@samples[list >> @sample_bits]) >> 6
  var high = (Int(@samples[(list >> @sample_bits) + 1]) - 1) >> 6
  proof @samples_are_around(list)
  while low < high {
    invariant 0 <= low and high < @words.size / 8
    invariant ones_before(@words, low * 64) <= list < ones_before(@words, high * 64 + 64)

    middle = (low + high + 1) >> 1
    if Int(@ends_before[middle]) <= list { low = middle } else { high = middle - 1 }
  }

  earlier_ends = list - Int(@ends_before[low])
  proof @ends_are_counted(low)
  proof bits.word_count(@words, low)
  position = nth_set_bit(@word(low), earlier_ends)
  proof bits.window_set_bit(@word(low), @words, low * 64, earlier_ends, position)
  proof @start_is_first(list + 1, low * 64 + position + 1)
  low * 64 + position + 1
}

// About how many items `prefetch` is out by.
pub const usual_error = 16

// Starts to fetch what `span` will read for a few lists, and returns about where their items are.
pub inline fn Bounds.prefetch(self, lists: Span) -> Span {
  claim never panics

  @prefetch_sample(lists.start)
  items = Span { start: @starts.guess(lists.start), end: @starts.guess(lists.end) }
  @words.prefetch((items.start >> 3) - 8)
  @words.prefetch((items.end >> 3) + 12)
  items
}

// Starts to fetch what `prefetch` will read for lists near this one.
pub inline fn Bounds.prefetch_guess(self, list: Int) { @starts.prefetch_near(list) }

pub inline fn Bounds.prefetch_sample(self, list: Int) { @samples.prefetch(list >> @sample_bits) }

// Starts to fetch what `list_of` will read.
pub inline fn Bounds.prefetch_item(self, item: Int) {
  @ends_before.prefetch(item >> 6)
  @words.prefetch(item >> 3)
}

// Returns at least 57 bits from an item's on, or all that are left.
inline fn Bounds.bits_from(self, item: Int) -> u64 {
  claim bits.is_window(result, @words, item)

  at = item >> 3
  proof if 0 <= at < @words.size {
    if at + 8 <= @words.size {
      bits.load_is_window(@words, at, item & 7)
    } else {
      bits.load_is_window(@words, (item >> 6) * 8, item & 63)
    }
  } else if at == @words.size {
    bits.zero_is_last_window(@words, item)
  }

  if at + 8 <= @words.size { return @words.load_le64(at) >> (item & 7) }
  if at == @words.size { 0 } else { @word(item >> 6) >> (item & 63) }
}

inline fn Bounds.word(self, number: Int) -> u64 { @words.load_le64(number * 8) }

// Returns the position of the set bit that has n set bits below it. There has to be one.
inline fn nth_set_bit(word: u64, n: Int) -> Int {
  require 0 <= n < 64
  claim if n < word.count_ones() { is_nth_set_bit(word, n, result) }

  // Each step halves the bits that it could be in, without a branch.
  proof bits.whole_count(word)
  byte = stepped(word, n, stepped(word, n, stepped(word, n, 0, 32), 16), 8)
  stepped(word, n, stepped(word, n, stepped(word, n, byte, 4), 2), 1)
}

// Does the same more quickly, for one of the first four.
inline fn early_set_bit(word: u64, n: Int) -> Int {
  claim if 0 <= n < min(word.count_ones(), 4) { is_nth_set_bit(word, n, result) }

  var rest = word
  for skipped in 0..3 { rest &= rest -% u64(Int(skipped < n)) }
  proof if 0 <= n < min(word.count_ones(), 4) {
    prove rest != 0 and (word >> rest.trailing_zeros()) & 1 == 1 by { cases n }
    prove (word & ((u64(1) << rest.trailing_zeros()) - 1)).count_ones() == n by { cases n }
    bits.masked_count(word, rest.trailing_zeros())
  }

  rest.trailing_zeros()
}

// Moves a position up by a step, unless more than n set bits would then be below it.
inline fn stepped(word: u64, n: Int, position: Int, step: Int) -> Int {
  require 0 <= position, 0 < step, position + step < 64
  claim result == if ones_below(word, position + step) <= n { position + step } else { position }

  proof bits.masked_count(word, position + step)
  position + step * Int((word & ((u64(1) << (position + step)) - 1)).count_ones() <= n)
}
