// Lists the pairs that have each relation, for patterns that give nothing but a relation. Such a
// list is only ever read from its start, so it holds the gaps between pairs, mostly in a byte each.
//
//   packed    how many facts each relation has
//   packed    where each relation's gaps start
//   varint    the size of the gaps
//   the rest  the gaps, as varints. A relation's first is counted from 0

part proofs/relation_index

import cursor { Cursor }
import leb128
import ./damage { Damaged, insist }
import ./layers { Counts, Layers }
import ./packed { Packed }

pub type RelationIndex { fact_counts: Packed, starts: Packed, gaps: [u8] }

pub fn read(edit input: Cursor) -> RelationIndex {
  claim never panics

  RelationIndex {
    fact_counts: packed.read(edit input),
    starts: packed.read(edit input),
    gaps: input.length_prefixed(),
  }
}

// Whether each relation has its number of facts, and a reader finds just its pairs.
pub spec fn RelationIndex.is_sound(self, layers: Layers, relation_count: Int) -> Bool {
  @fact_counts.size == @starts.size == relation_count
    and every relation in 0..relation_count { @is_sound_for(layers, relation) }
}

pub spec fn RelationIndex.is_sound_for(self, layers: Layers, relation: Int) -> Bool {
  @fact_counts.item(relation) == layers.facts().count(fact => fact.relation == relation)
    and @reads_from(layers, relation, @first_reader(relation), 0)
}

// Whether a reader will find each of a relation's pairs from `first` on, and then be at its end.
pub spec fn RelationIndex.reads_from(
  self,
  layers: Layers,
  relation: Int,
  reader: PairReader,
  first: Int,
) -> Bool {
  0 <= reader.previous <= first
    and lead_to_pairs(
      @gaps, reader.at, reader.end, reader.previous, layers.relations, relation, first,
    )
}

pub spec fn RelationIndex.first_reader(self, relation: Int) -> PairReader {
  end = if relation + 1 < @starts.size { @starts.item(relation + 1) } else { @gaps.size }
  PairReader { at: @starts.item(relation), end, previous: 0 }
}

// Refuses the index unless it's the one that a builder makes from these layers. It reads every
// relation's list in step with the layers, and shares no code with the writer. Returns how many
// bytes a builder's index would take.
pub fn RelationIndex.check(self, layers: Layers, counts: Counts) -> Int fails Damaged {
  proved require layers.is_sound(), layers.is_named(counts)
  claim if succeeds {
    @is_sound(layers, counts.relations) and 0 <= result < 1 << 60
  }

  claim never panics

  insist(@fact_counts.size == counts.relations and @starts.size == counts.relations)
  insist(@fact_counts.is_tight() and @starts.is_tight())
  insist((@starts.get(0) else @gaps.size) == 0)
  for relation, tally in @tally(layers, proof_only(counts)) {
    invariant every done in 0..relation { @is_sound_for(layers, done) }

    insist(tally.reader.at == tally.reader.end and tally.fact_count == @fact_count(relation))
    proof unfold lead_to_pairs(
      @gaps, tally.reader.at, tally.reader.end, tally.reader.previous, layers.relations, relation,
      layers.relations.size,
    )
  }

  packed.full_size(@fact_counts.size, @fact_counts.width)
    + packed.full_size(@starts.size, @starts.width)
    + packed.varint_size(@gaps.size)
    + @gaps.size
}

// How far one relation's list has been checked.
data Tally { reader: PairReader, fact_count: Int }

// Whether a tally is right for the facts so far, if the rest of its relation's list is right.
spec fn RelationIndex.is_tally(
  self,
  layers: Layers,
  relation: Int,
  tally: Tally,
  fact: Int,
) -> Bool {
  require 0 <= fact <= layers.objects.size

  pair = layers.fact_bounds.list_at(fact)
  0 <= tally.fact_count <= fact
    and tally.fact_count == layers.facts()[..fact].count(each => each.relation == relation)
    and 0 <= tally.reader.previous <= pair
    and @reads_from(layers, relation, tally.reader, pair)
      == @reads_from(layers, relation, @first_reader(relation), 0)
}

simd fn RelationIndex.tally(self, layers: Layers, counts: ProofOnly<Counts>) -> List<Tally>
    fails Damaged {
  proved require layers.is_sound(), layers.is_named(counts), @starts.size == counts.relations
  claim if succeeds { result.size == @starts.size }
  claim if succeeds {
    every relation in 0..result.size {
      @is_tally(layers, relation, result[relation], layers.objects.size)
    }
  }

  claim never panics

  var tallies = List.filled_by(@starts.size, i => Tally { reader: @reader(i), fact_count: 0 })
  var pair = 0
  for fact in 0..layers.objects.size {
    invariant pair == layers.fact_bounds.list_at(fact) and tallies.size == @starts.size
    invariant every relation in 0..tallies.size {
      @is_tally(layers, relation, tallies[relation], fact)
    }

    proof layers.fact_is(fact)
    proof layers.pair_is_named(counts, pair)
    spec before = tallies
    own = layers.relations.at(pair)
    edit tally = tallies[own]
    tally.fact_count += 1
    if layers.fact_bounds.end_bit(fact) == 1 {
      @expect_pair(edit tally.reader, pair)
      pair += 1
    }

    prove every relation in 0..tallies.size {
      @is_tally(layers, relation, tallies[relation], fact + 1)
    } by {
      @tally_advances(layers, relation, before[relation], tallies[relation], fact)
    }
  }

  tallies
}

// Refuses the index unless a reader's next gap leads to a pair, and is as short as it can be.
inline fn RelationIndex.expect_pair(self, edit reader: PairReader, pair: Int) fails Damaged {
  proved require 0 <= reader.previous <= pair < 1 << 32
  claim if succeeds {
    @has_gap(old reader) and @steps(old reader, reader) and reader.previous == pair
  }

  claim never panics

  gap = pair - reader.previous
  var at = reader.at
  if gap < 1 << 14 and 0 <= at < @gaps.size - 1 {
    // Gaps of one byte and of two come mixed, so a branch between them would often be mispredicted.
    is_long = Int(gap >= 128)
    low = Int(@gaps[at])
    high = Int(@gaps[at + 1]) * is_long
    insist((low == gap % 128 + 128 * is_long) & (high == gap / 128))
    proof short_gap_reads(@gaps, at, gap)
    at += 1 + is_long
  } else {
    found = leb128.read(@gaps, edit at) else fail :malformed
    insist(found == gap and at - reader.at == packed.varint_size(gap))
  }

  (reader.at, reader.previous) = (at, pair)
}

pub fn RelationIndex.fact_count(self, relation: Int) -> Int { @fact_counts.at(relation) }

// A position in one relation's list.
pub type PairReader { at: Int, end: Int, pub readonly previous: Int }

pub inline fn PairReader.is_at_end(self) -> Bool { @at >= @end }

pub inline fn RelationIndex.reader(self, relation: Int) -> PairReader {
  claim result == @first_reader(relation)

  end = if relation + 1 < @starts.size { @starts.at(relation + 1) } else { @gaps.size }
  PairReader { at: @starts.at(relation), end, previous: 0 }
}

pub inline fn RelationIndex.next_pair(self, edit reader: PairReader) -> Int {
  claim @steps(old reader, reader) and result == reader.previous

  var gap = Int(@gaps[reader.at])
  if gap < 128 {
    reader.at += 1
  } else {
    var at = reader.at
    gap = Int(leb128.read(@gaps, edit at) else panic("a relation has the pairs that it counts"))
    reader.at = at
  }

  reader.previous += gap
  reader.previous
}
