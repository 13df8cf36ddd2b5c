// Why a reader of a sound relation index finds each of its relation's pairs in turn.

part of relation_index

// Whether the gaps from `at` to `end` lead from `previous` to each of a relation's pairs from
// `first` on.
spec fn lead_to_pairs(
  gaps: [u8],
  at: Int,
  end: Int,
  previous: Int,
  relations: Packed,
  relation: Int,
  first: Int,
) -> Bool {
  opaque

  decreases max(relations.size - first, 0)
  claim if result { at <= end }

  if first >= relations.size { return at == end }
  if relations.item(first) != relation {
    return lead_to_pairs(gaps, at, end, previous, relations, relation, first + 1)
  }

  0 <= at <= gaps.size
    and gap_bytes(gaps, at) > 0
    and previous + gap_at(gaps, at) == first
    and lead_to_pairs(gaps, at + gap_bytes(gaps, at), end, first, relations, relation, first + 1)
}

// This is 0 if there's no varint there.
spec fn gap_bytes(gaps: [u8], at: Int) -> Int {
  claim result >= 0

  if 0 <= at <= gaps.size { leb128.end(gaps[at..], 0) } else { 0 }
}

spec fn gap_at(gaps: [u8], at: Int) -> Int {
  claim result >= 0

  if 0 <= at <= gaps.size { Int(leb128.first(gaps[at..])) } else { 0 }
}

proof fn short_gap_reads(gaps: [u8], at: Int, gap: Int) {
  require 0 <= at < gaps.size - 1, 0 <= gap < 1 << 14
  require if gap < 128 {
    gaps[at] == gap
  } else {
    gaps[at] == gap % 128 + 128 and gaps[at + 1] == gap / 128
  }

  claim gap_bytes(gaps, at) == 1 + Int(gap >= 128) and gap_at(gaps, at) == gap
}

// Whether a reader is where another would be after one more pair.
pub spec fn RelationIndex.steps(self, before: PairReader, after: PairReader) -> Bool {
  after.at == before.at + gap_bytes(@gaps, before.at)
    and after.end == before.end
    and after.previous == before.previous + gap_at(@gaps, before.at)
}

// Whether a reader can take a step.
pub spec fn RelationIndex.has_gap(self, reader: PairReader) -> Bool {
  gap_bytes(@gaps, reader.at) > 0
    and reader.previous >= 0
    and reader.previous + gap_at(@gaps, reader.at) < 1 << 32
}

pub proof fn RelationIndex.reader_is_ready(
  self,
  layers: Layers,
  relation: Int,
  reader: PairReader,
  first: Int,
) {
  require @reads_from(layers, relation, reader, first)
  decreases max(layers.relations.size - first, 0)

  next = layers.next_pair_with(relation, first)
  claim reader.is_at_end() == (next >= layers.relations.size)
  claim if next < layers.relations.size { @has_gap(reader) }

  if first < layers.relations.size and layers.relations.item(first) != relation {
    @reader_is_ready(layers, relation, reader, first + 1)
  }
}

pub proof fn RelationIndex.step_finds_next(
  self,
  layers: Layers,
  relation: Int,
  before: PairReader,
  after: PairReader,
  first: Int,
) {
  next = layers.next_pair_with(relation, first)

  require @reads_from(layers, relation, before, first), next < layers.relations.size
  require @steps(before, after)
  decreases max(layers.relations.size - first, 0)

  claim after.previous == next and @reads_from(layers, relation, after, next + 1)

  if layers.relations.item(first) != relation {
    @step_finds_next(layers, relation, before, after, first + 1)
  }
}

proof fn RelationIndex.tally_advances(
  self,
  layers: Layers,
  relation: Int,
  before: Tally,
  after: Tally,
  fact: Int,
) {
  pair = layers.fact_bounds.list_at(fact)
  is_own = layers.relations.item(pair) == relation

  require layers.is_sound(),
    0 <= fact < layers.objects.size,
    @is_tally(layers, relation, before, fact)
  require after.fact_count == before.fact_count + Int(is_own)
  require if is_own and layers.fact_bounds.list_at(fact + 1) != pair {
    @has_gap(before.reader)
      and @steps(before.reader, after.reader)
      and after.reader.previous == pair
  } else {
    after.reader == before.reader
  }

  claim @is_tally(layers, relation, after, fact + 1)

  layers.fact_is(fact)
  layers.fact_bounds.lists_rise(fact, fact + 1)
  reader = before.reader
  unfold lead_to_pairs(
    @gaps, reader.at, reader.end, reader.previous, layers.relations, relation, pair,
  )
}
