// Why the tables of a Bounds find the lists that its bits mark.

part of bounds

// Whether a list starts at an item, or would if there were one more.
spec fn is_start(words: [u8], list: Int, item: Int) -> Bool {
  ones_before(words, item) == list and (item == 0 or bit_at(words, item - 1) == 1)
}

spec fn counts_ends(ends_before: [u32], words: [u8]) -> Bool {
  opaque

  every word in 0..ends_before.size { ends_before[word] == ones_before(words, word * 64) }
}

spec fn samples_starts(samples: [u32], count: Int, words: [u8], sample_bits: SampleBits) -> Bool {
  opaque

  count <= samples.size and every k in 0..count { is_start(words, k << sample_bits, samples[k]) }
}

pub proof fn Bounds.lists_rise(self, i: Int, j: Int) {
  require i <= j
  claim @list_at(i) <= @list_at(j) <= @list_at(i) + j - i
}

// Every item is in a list, and the items before a list's first are those of the lists before it.
pub proof fn Bounds.item_is_before(self, item: Int, list: Int) {
  require 0 <= item < @item_count

  about @list_at(item), @first_of(list)
  claim (item < @first_of(list)) == (@list_at(item) < list)
}

pub proof fn Bounds.item_has_list(self, item: Int) {
  require 0 <= item < @item_count

  about @list_at(item)
  claim 0 <= @list_at(item) < @list_count
}

// No list is empty.
pub proof fn Bounds.list_has_item(self, list: Int) {
  require 0 <= list < @list_count
  claim @first_of(list) < @first_of(list + 1) <= @item_count and @list_at(@first_of(list)) == list
}

// An item is followed by another in its list, or else by the start of the next list.
pub proof fn Bounds.next_list_follows(self, item: Int) {
  require 0 <= item < @item_count
  claim if @list_at(item + 1) == @list_at(item) {
    item + 1 < @item_count
  } else {
    @first_of(@list_at(item) + 1) == item + 1
  }
}

proof fn Bounds.start_is_first(self, list: Int, item: Int) {
  require 0 <= item, is_start(@words, list, item)
  claim item == @first_of(list) and list <= @list_count

  if item > @item_count {
    bits.ones_before_rise(@words, @item_count, item - 1)
    bits.ones_before_rise(@words, item, @words.size * 8)
  }

  first = @first_of(list)
  @lists_rise(item, @item_count)
  if first < item { @lists_rise(first, item - 1) }
}

proof fn Bounds.sample_is_start(self, k: Int) {
  require 0 <= k <= @list_count >> @sample_bits
  claim is_start(@words, k << @sample_bits, @samples[k]) and @samples[k] <= @item_count

  @start_is_first(k << @sample_bits, @samples[k])
}

proof fn Bounds.ends_are_counted(self, word: Int) {
  require 0 <= word < @ends_before.size
  claim @ends_before[word] == ones_before(@words, word * 64)
}

// The last word's highest set bit is the last item's.
proof fn last_word_ends(words: [u8], item_count: Int) {
  require item_count > 0, words.size == item_count.ceil_div(64) * 8
  require words.load_le64(words.size - 8) >> ((item_count - 1) % 64) == 1
  claim bit_at(words, item_count - 1) == 1
  claim ones_before(words, item_count) == ones_before(words, words.size * 8)

  by = (item_count - 1) % 64
  bits.load_is_window(words, words.size - 8, by)
  bits.whole_count(1)
  bits.window_count(1, words, item_count - 1, 64 - by)
  bits.ones_below_rise(1, 64 - by, 64)
}

// The list that's `to_skip` after a sample starts `gap` items after it.
proof fn Bounds.start_after_sample(self, list: Int, ends: u64, gap: Int) {
  sampled = list >> @sample_bits

  require 0 <= list <= @list_count, bits.is_window(ends, @words, @samples[sampled])

  to_skip = list & ((1 << @sample_bits) - 1)

  require if gap == 0 { to_skip == 0 } else { is_nth_set_bit(ends, to_skip - 1, gap - 1) }

  claim @samples[sampled] + gap == @first_of(list)

  if gap > 0 {
    bits.window_set_bit(ends, @words, @samples[sampled], to_skip - 1, gap - 1)
  }

  @start_is_first(list, @samples[sampled] + gap)
}

// Skipping the zeros that were found, from below, never passes the set bit that's wanted.
proof fn skipping_stops_at_a_set_bit(ends: u64, to_skip: Int, first_try: Int, gap: Int) {
  require 0 <= to_skip, gap < 64, first_try == to_skip + to_skip - ones_below(ends, to_skip)
  require gap == to_skip + first_try - ones_below(ends, first_try), ones_below(ends, gap) == to_skip
  claim if gap == 0 { to_skip == 0 } else { is_nth_set_bit(ends, to_skip - 1, gap - 1) }

  if gap > 0 and bits.bit_of(ends, gap - 1) == 0 {
    bits.ones_below_rise(ends, to_skip, gap - 1)
    bits.ones_below_rise(ends, first_try, gap - 1)
  }
}

// A list starts at the first bit, and after each bit that ends one.
proof fn starts_follow_ends(ends: u64, n: Int, gap: Int) {
  require is_nth_set_bit((ends <<% 1) | 1, n, gap)
  claim if gap == 0 { n == 0 } else { is_nth_set_bit(ends, n - 1, gap - 1) }

  starts = (ends <<% 1) | 1
  if gap > 0 {
    bits.masked_count(starts, gap)
    bits.masked_count(ends, gap - 1)
  }
}

// A list ends in a word between those of the samples before and after it.
proof fn Bounds.samples_are_around(self, list: Int) {
  require 0 <= list < @list_count

  before = Int(@samples[list >> @sample_bits])
  after = Int(@samples[(list >> @sample_bits) + 1])
  claim before < after <= @item_count
  claim ones_before(@words, (before >> 6) * 64) <= list
  claim list < ones_before(@words, ((after - 1) >> 6) * 64 + 64)

  k = list >> @sample_bits
  prove k << @sample_bits <= list < (k + 1) << @sample_bits
  if k + 1 <= @list_count >> @sample_bits { @sample_is_start(k + 1) }
}
