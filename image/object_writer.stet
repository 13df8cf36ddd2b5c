// Makes the reverse index. Sending each fact straight to its place would miss the cache every time,
// so facts are first dealt into *bins* of neighboring objects, and each bin is then sorted by
// itself.

import parallel
import ./bit_string { BitString, Width }
import ./bounds
import ./layers { Layers }
import ./packed
import ./parts { PartSize }
import ./short_lists

// Dealt facts are kept in blocks of a few MB, which can reuse the memory that earlier steps freed.
const hands_per_block = 12

// The facts once they've been dealt, which no longer borrow the layers.
pub type ObjectWriter {
  layout: Layout,
  blocks: List<List<u8>>,
  hands: List<Hand>,
  fact_count: Size,
  pair_width: Width,
}

// Every object has to have a fact.
pub fn ObjectWriter.new(layers: Layers, object_count: Size, part_size: PartSize) -> ObjectWriter {
  layout = Layout.new(layers, object_count, part_size)
  cuts = parts.cuts(layers.objects.size, part_size)
  var blocks = List<List<u8>>(), hands = List<Hand>()
  for first in 0..cuts.size - 1 by hands_per_block {
    var block = List.filled(min(hands_per_block, cuts.size - 1 - first) * layout.hand_size, u8(0))
    block_cuts = parts.cuts(block.size, layout.hand_size)
    hands.append(parallel.map_parts(edit block, block_cuts, (k, edit own) => {
      deal(edit own, layers, layout, cuts[first + k], cuts[first + k + 1])
    }))

    blocks.push(block)
  }

  pair_width = packed.width_for(layers.relations.size - 1)
  ObjectWriter { layout, blocks, hands, fact_count: layers.objects.size, pair_width }
}

// Returns how many bytes `put` appends.
pub fn ObjectWriter.size(self) -> Int {
  bounds.full_size(@fact_count) + packed.full_size(@fact_count, @pair_width)
}

pub fn ObjectWriter.put(take self, edit out: List<u8>) {
  var cuts: List<Int> = [0]
  for bin in 0..@layout.bin_count {
    size = @hands.sum(hand => Int(hand.ends[bin]) - hand.start_of(bin)) / @layout.word_size
    cuts.push(cuts[bin] + size * @pair_width)
  }

  // The boundaries come before the pairs, but aren't known until those are written.
  bounds_at = out.size
  out.grow_by(bounds.full_size(@fact_count), 0)
  packed.put_header(edit out, @fact_count, @pair_width)
  ends =
    bit_string.put_each(edit out, cuts, bin => sort_bin(@blocks, @hands, @layout, bin, @pair_width))
  packed.put_end(edit out)

  var all_ends = BitString.new(), written = List<u8>()
  for part in ends { all_ends.append(part) }
  bounds.put(edit written, all_ends)
  out[bounds_at..bounds_at + written.size].copy_from(written)
}

type Bits = Int where 0 <= it <= 48

// A dealt fact is a word of `word_size` bytes. From the top, it has its object's place in the bin,
// its relation, and how far its pair is from the part's first.
data Layout {
  place_bits: Bits,
  relation_bits: Bits,
  word_size: Int where 1 <= it <= 8,
  bin_count: Size,
  hand_size: Size,
}

const pair_bits = u64(parts.usual_size - 1).bit_width()

// A word is stored as 64 bits, so this much is left free after each bin.
const spare_bytes = 8

// Dealing writes to all the bins at once, so there are at most 2^10, unless a word then wouldn't
// fit in 64 bits.
const most_bin_bits = 10

// Each bin has to be visited in every hand, so bins shouldn't be tiny either. One has room for at
// least an object for every 32 facts of a part, which lets tests with tiny parts have many bins.
const part_size_per_place = 32

fn Layout.new(layers: Layers, object_count: Size, part_size: PartSize) -> Layout {
  relation_bits = layers.relations.width
  least_bits = packed.width_for(min(object_count, part_size / part_size_per_place))
  wanted_bits = max(packed.width_for(object_count) - most_bin_bits, least_bits)
  place_bits = min(wanted_bits, 64 - pair_bits - relation_bits)
  word_size = (place_bits + relation_bits + pair_bits).ceil_div(8)
  bin_count = object_count.ceil_div(1 << place_bits)
  hand_size = min(part_size, layers.objects.size + 1) * word_size + bin_count * spare_bytes
  Layout { place_bits, relation_bits, word_size, bin_count, hand_size }
}

// One part's facts, once they've been dealt. `ends` says where each bin's words end.
data Hand { first_pair: u32, ends: List<u32> }

simd fn deal(edit words: [u8], layers: Layers, layout: Layout, start: Int, end: Int) -> Hand {
  Layout { place_bits, relation_bits, word_size, .. } = layout
  first_pair = layers.fact_bounds.list_of(start)
  relations = layers.relations.unpack(first_pair, layers.fact_bounds.list_of(end - 1) + 1)
  objects = layers.objects.unpack(start, end)

  var ends = List.filled(layout.bin_count, u32(0)), total = u32(0), pair = 0
  for object in objects { ends[Int(object) >> place_bits] += u32(word_size) }
  for edit entry in ends { total += replace(edit entry, total) + spare_bytes }

  place_mask = (u64(1) << place_bits) - 1
  for i, object in objects {
    bin = Int(object) >> place_bits
    at = ends[bin]
    ends[bin] = at + u32(word_size)
    key = ((u64(object) & place_mask) << relation_bits) | u64(relations[pair])
    words.store_le64(at, (key << pair_bits) | u64(pair))
    pair += layers.fact_bounds.end_bit(start + i)
  }

  Hand { first_pair: u32(first_pair), ends }
}

// Returns a bin's packed pairs and its boundary bits.
simd fn sort_bin(
  blocks: [List<u8>],
  hands: [Hand],
  layout: Layout,
  bin: Int,
  pair_width: Width,
) -> (BitString, BitString) {
  var ends = List.filled(1 << layout.place_bits, u32(0)), size = u32(0)
  each_in_bin(blocks, hands, layout, bin, (place, _) => { ends[place] += 1 })
  for edit entry in ends { size += replace(edit entry, size) }

  var keys = List.filled(Int(size) + short_lists.few, 0)
  each_in_bin(blocks, hands, layout, bin, (place, key) => {
    at = ends[place]
    ends[place] = at + 1
    keys[at] = key
  })

  short_lists.sort_each(edit keys, ends)
  var ends_object = List.filled(size, u8(0))
  for end in ends { ends_object[end - 1] = 1 }
  pairs = bit_string.of_numbers(size, pair_width, i => u64(keys[i] & 0xffff_ffff))
  (pairs, bit_string.of_flags(ends_object))
}

// Visits each fact with its object's place in the bin, and a key that has its relation above its
// pair.
inline fn each_in_bin(
  blocks: [List<u8>],
  hands: [Hand],
  layout: Layout,
  bin: Int,
  visit: fn(Int, Int),
) {
  Layout { place_bits, relation_bits, word_size, hand_size, .. } = layout
  for k, hand in hands {
    if hands.get(k + 2) is some(later) {
      later_words = words_of(blocks, k + 2, hand_size)
      for line in 0..8 { later_words.prefetch(later.start_of(bin) + line * 64) }
    }

    own = words_of(blocks, k, hand_size)
    var at = hand.start_of(bin)
    while at < hand.ends[bin] {
      word = own.load_le64(at)
      pair = Int(hand.first_pair) + Int(word & ((1 << pair_bits) - 1))
      relation = Int(word >> pair_bits) & ((1 << relation_bits) - 1)
      place = (Int(word >> pair_bits) >> relation_bits) & ((1 << place_bits) - 1)
      visit(place, (relation << 32) | pair)
      at += word_size
    }
  }
}

inline fn Hand.start_of(self, bin: Int) -> Int {
  if bin == 0 { 0 } else { Int(@ends[bin - 1]) + spare_bytes }
}

inline fn words_of(blocks: [List<u8>], hand: Int, hand_size: Size) -> [u8] {
  blocks[hand / hands_per_block].chunk(hand % hands_per_block, hand_size)
}
