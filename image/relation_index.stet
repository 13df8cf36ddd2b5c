// Lists the pairs that have each relation, for patterns that give nothing but a relation. Such a
// list is only ever read from its start, so it holds the gaps between pairs, mostly in a byte each.
//
//   packed    how many facts each relation has
//   packed    where each relation's gaps start
//   varint    the size of the gaps
//   the rest  the gaps, as varints. A relation's first is counted from 0

import cursor { Cursor }
import leb128
import parallel
import ./layers { Layers }
import ./packed { Packed }
import ./parts { PartSize }
import ./span { Span }

pub type RelationIndex { fact_counts: Packed, starts: Packed, gaps: [u8] }

// The index in parts, which no longer borrow the layers.
pub type RelationWriter { relation_count: Size, made: List<Part> }

pub fn RelationWriter.new(
  layers: Layers,
  relation_count: Size,
  part_size: PartSize,
) -> RelationWriter {
  // A part has a share for every relation, so with many relations it has to be larger.
  cuts = parts.cuts(layers.relations.size, max(part_size, 16 * relation_count))
  made =
    parallel.filled_by(cuts.size - 1, k => make_part(layers, relation_count, cuts[k], cuts[k + 1]))
  RelationWriter { relation_count, made }
}

// Passes the index's bytes to `emit`, a piece at a time.
pub fn RelationWriter.write<E>(take self, emit: fn([u8]) fails E) fails E {
  var fact_counts = List.filled(@relation_count, u32(0)), starts = List<Size>(), gaps_size: Size = 0
  for relation in 0..@relation_count {
    starts.push(gaps_size)
    for part in @made { fact_counts[relation] += part.shares[relation].fact_count }
    @each_share(relation, (first_gap, rest) => {
      gaps_size += packed.varint_size(first_gap) + rest.size
    })
  }

  var piece = List<u8>()
  packed.put(edit piece, @relation_count, i => fact_counts[i])
  packed.put(edit piece, @relation_count, i => starts[i])
  leb128.put(edit piece, u64(gaps_size))
  emit(piece)
  for relation in 0..@relation_count {
    @each_share(relation, (first_gap, rest) => {
      piece.clear()
      leb128.put(edit piece, first_gap)
      emit(piece)
      emit(rest)
    })
  }
}

// Visits each part that has a relation, with the gap to its first pair and its other gaps' bytes.
inline fn RelationWriter.each_share<E>(self, relation: Int, visit: fn(u32, [u8]) fails E) fails E {
  var previous = u32(0)
  for part in @made {
    share = part.shares[relation]
    if share.fact_count == 0 { continue }
    start = if relation == 0 { 0 } else { part.shares[relation - 1].gaps_end }
    visit(share.first_pair - previous, part.gaps[start..share.gaps_end])
    previous = share.last_pair
  }
}

// The index of a range of pairs. A relation's first gap is left out, as it depends on earlier
// parts.
data Part { shares: List<Share>, gaps: List<u8> }
data Share { fact_count: u32 = 0, first_pair: u32 = 0, last_pair: u32 = 0, gaps_end: Size = 0 }

simd fn make_part(layers: Layers, relation_count: Size, start: Int, end: Int) -> Part {
  relations = layers.relations.unpack(start, end)
  var shares = List.filled(relation_count, Share {})

  // At first a share's `gaps_end` is its size, and it counts one fact for each pair.
  for i, relation in relations {
    edit share = shares[relation]
    pair = u32(start + i)
    if share.fact_count == 0 {
      share.first_pair = pair
    } else {
      share.gaps_end += gap_size(pair - share.last_pair)
    }

    share.fact_count += 1
    share.last_pair = pair
  }

  facts = layers.facts_of(Span { start, end })
  layers.fact_bounds.each_inner_item(facts, pair => {
    shares[relations[pair - start]].fact_count += 1
  })

  var gaps_size: Size = 0
  for edit share in shares {
    gaps_size += replace(edit share.gaps_end, gaps_size)
    share.last_pair = share.first_pair
  }

  var gaps = List.filled(gaps_size, u8(0))
  for i, relation in relations {
    edit share = shares[relation]
    pair = u32(start + i)
    var gap = pair - replace(edit share.last_pair, pair), at = share.gaps_end
    while gap > 0 {
      gaps[at] = u8(gap & 0x7f) | (u8(Int(gap > 0x7f)) << 7)
      gap >>= 7
      at += 1
    }

    share.gaps_end = at
  }

  Part { shares, gaps }
}

inline fn gap_size(gap: u32) -> Size { (gap.bit_width() + 6) / 7 }

pub fn read(edit input: Cursor) -> RelationIndex {
  claim never panics

  RelationIndex {
    fact_counts: packed.read(edit input),
    starts: packed.read(edit input),
    gaps: input.length_prefixed(),
  }
}

pub fn RelationIndex.fact_count(self, relation: Int) -> Int { @fact_counts.at(relation) }

// A position in one relation's list.
pub type PairReader { at: Int, end: Int, previous: Int }

pub inline fn PairReader.is_at_end(self) -> Bool { @at >= @end }

pub inline fn RelationIndex.reader(self, relation: Int) -> PairReader {
  end = if relation + 1 < @starts.size { @starts.at(relation + 1) } else { @gaps.size }
  PairReader { at: @starts.at(relation), end, previous: 0 }
}

pub inline fn RelationIndex.next_pair(self, edit reader: PairReader) -> Int {
  var gap = Int(@gaps[reader.at])
  if gap < 128 {
    reader.at += 1
  } else {
    var at = reader.at
    gap = Int(leb128.read(@gaps, edit at) else panic("a relation has the pairs that it counts"))
    reader.at = at
  }

  reader.previous += gap
  reader.previous
}
