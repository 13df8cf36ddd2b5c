// Lists the pairs that have each relation, for patterns that give nothing but a relation. Such a
// list is only ever read from its start, so it holds the gaps between pairs, mostly in a byte each.
//
//   packed    how many facts each relation has
//   packed    where each relation's gaps start
//   varint    the size of the gaps
//   the rest  the gaps, as varints. A relation's first is counted from 0

import cursor { Cursor }
import leb128
import ./groups { Groups }
import ./layers { Layers }
import ./packed { Packed }

pub type RelationIndex { fact_counts: Packed, starts: Packed, gaps: [u8] }

// Returns each relation's pairs, in order. Both indexes are made from these.
pub fn group_pairs(layers: Layers, relation_count: Size) -> Groups<u32> {
  groups.of_positions(relation_count, layers.relations.size, pair => layers.relations.at(pair))
}

pub fn put(edit out: List<u8>, layers: Layers, pairs: Groups<u32>) {
  relation_count = pairs.starts.size - 1
  var fact_counts = List.filled(relation_count, Size(0)), fact_pair = 0
  for fact in 0..layers.objects.size {
    fact_counts[layers.relations.at(fact_pair)] += 1
    fact_pair += layers.fact_bounds.end_bit(fact)
  }

  var starts = List<Size>(), gaps = List<u8>()
  for relation in 0..relation_count {
    starts.push(gaps.size)
    var previous = u32(0)
    for pair in pairs.group(relation) {
      leb128.put(edit gaps, pair - previous)
      previous = pair
    }
  }

  packed.put(edit out, relation_count, i => fact_counts[i])
  packed.put(edit out, relation_count, i => starts[i])
  cursor.put_length_prefixed(edit out, gaps)
}

pub fn read(edit input: Cursor) -> RelationIndex {
  claim never panics

  RelationIndex {
    fact_counts: packed.read(edit input),
    starts: packed.read(edit input),
    gaps: input.length_prefixed(),
  }
}

pub fn RelationIndex.fact_count(self, relation: Int) -> Int { @fact_counts.at(relation) }

// A position in one relation's list. The list's end isn't marked, so count its facts.
pub type PairReader { at: Int, previous: Int }

pub fn RelationIndex.reader(self, relation: Int) -> PairReader {
  PairReader { at: @starts.at(relation), previous: 0 }
}

pub inline fn RelationIndex.next_pair(self, edit reader: PairReader) -> Int {
  gap = leb128.read(@gaps, edit reader.at) else panic("a relation has the pairs that it counts")
  reader.previous += Int(gap)
  reader.previous
}
