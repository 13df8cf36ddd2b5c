// Lists the pairs that have each relation, for patterns that give nothing but a relation. Such a
// list is only ever read from its start, so it holds the gaps between pairs, mostly in a byte each.
//
//   packed    how many facts each relation has
//   packed    where each relation's gaps start
//   varint    the size of the gaps
//   the rest  the gaps, as varints. A relation's first is counted from 0

import cursor { Cursor }
import leb128
import parallel
import ./groups
import ./layers { Layers }
import ./packed { Packed }
import ./parts { PartSize }

pub type RelationIndex { fact_counts: Packed, starts: Packed, gaps: [u8] }

pub fn put(edit out: List<u8>, layers: Layers, relation_count: Size, part_size: PartSize) {
  // A part has a share for every relation, so with many relations it has to be larger.
  cuts = parts.cuts(layers.relations.size, max(part_size, 16 * relation_count))
  made =
    parallel.filled_by(cuts.size - 1, k => make_part(layers, relation_count, cuts[k], cuts[k + 1]))

  var fact_counts = List.filled(relation_count, u32(0)), starts = List<Size>(), gaps = List<u8>()
  for relation in 0..relation_count {
    starts.push(gaps.size)
    var previous = u32(0)
    for part in made {
      share = part.shares[relation]
      if share.fact_count == 0 { continue }
      fact_counts[relation] += share.fact_count
      leb128.put(edit gaps, share.first_pair - previous)
      start = if relation == 0 { 0 } else { part.shares[relation - 1].gaps_end }
      gaps.extend(part.gaps[start..share.gaps_end])
      previous = share.last_pair
    }
  }

  packed.put(edit out, relation_count, i => fact_counts[i])
  packed.put(edit out, relation_count, i => starts[i])
  cursor.put_length_prefixed(edit out, gaps)
}

// The index of a range of pairs. A relation's first gap is left out, as it depends on earlier
// parts.
data Part { shares: List<Share>, gaps: List<u8> }
data Share { fact_count: u32 = 0, first_pair: u32 = 0, last_pair: u32 = 0, gaps_end: Size = 0 }

simd fn make_part(layers: Layers, relation_count: Size, start: Int, end: Int) -> Part {
  relations = layers.relations.unpack(start, end)
  var shares = List.filled(relation_count, Share {}), gaps = List<u8>(), fact_pair = 0
  for fact in layers.fact_bounds.start_of(start)..layers.fact_bounds.start_of(end) {
    shares[relations[fact_pair]].fact_count += 1
    fact_pair += layers.fact_bounds.end_bit(fact)
  }

  by_relation = groups.of_positions(relation_count, relations.size, i => relations[i])
  for relation, edit share in shares {
    pairs = by_relation.group(relation)
    if not pairs.is_empty() {
      share.first_pair = u32(start + pairs[0])
      share.last_pair = u32(start + pairs[pairs.size - 1])
      for i in 1..pairs.size { leb128.put(edit gaps, pairs[i] - pairs[i - 1]) }
    }

    share.gaps_end = gaps.size
  }

  gaps.shrink_to_fit()
  Part { shares, gaps }
}

pub fn read(edit input: Cursor) -> RelationIndex {
  claim never panics

  RelationIndex {
    fact_counts: packed.read(edit input),
    starts: packed.read(edit input),
    gaps: input.length_prefixed(),
  }
}

pub fn RelationIndex.fact_count(self, relation: Int) -> Int { @fact_counts.at(relation) }

// A position in one relation's list.
pub type PairReader { at: Int, end: Int, previous: Int }

pub inline fn PairReader.is_at_end(self) -> Bool { @at >= @end }

pub inline fn RelationIndex.reader(self, relation: Int) -> PairReader {
  end = if relation + 1 < @starts.size { @starts.at(relation + 1) } else { @gaps.size }
  PairReader { at: @starts.at(relation), end, previous: 0 }
}

pub inline fn RelationIndex.next_pair(self, edit reader: PairReader) -> Int {
  var gap = Int(@gaps[reader.at])
  if gap < 128 {
    reader.at += 1
  } else {
    var at = reader.at
    gap = Int(leb128.read(@gaps, edit at) else panic("a relation has the pairs that it counts"))
    reader.at = at
  }

  reader.previous += gap
  reader.previous
}
