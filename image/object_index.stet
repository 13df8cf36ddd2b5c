// The reverse index, for patterns that begin from the object. It lists the pairs that have each
// object, sorted by relation and then by subject. That's one number for each fact, since the layers
// give a pair's subject and relation.
//
//   bounds    where each object's entries end
//   packed    the pair of each entry

part proofs/object_index

import cursor { Cursor }
import parallel
import ./bounds { Bounds }
import ./damage { Damaged, insist }
import ./layers { Layers, Triple }
import ./packed { Packed }
import ./parts { PartSize }
import ./proofs/lists
import ./span { Span }

// It's quicker to read this many entries' relations than to search them.
const few_entries = 24

pub type ObjectIndex { pub readonly bounds: Bounds, pub readonly pairs: Packed }

// The fact that each entry stands for.
pub spec fn ObjectIndex.facts(self, layers: Layers) -> [Triple] {
  opaque

  claim result.size == @pairs.size
  claim every i in 0..result.size {
    result[i] == layers.triple(@pairs.item(i), @bounds.list_at(i))
  }

  range_list(0, @pairs.size).map(i => layers.triple(@pairs.item(i), @bounds.list_at(i)))
}

pub spec fn ObjectIndex.is_sound(self, layers: Layers) -> Bool {
  layers.is_sound()
    and @bounds.item_count == @pairs.size == layers.objects.size
    and @has_sound_entries(layers)
}

pub fn read(edit input: Cursor) -> ObjectIndex {
  ObjectIndex { bounds: bounds.read(edit input), pairs: packed.read(edit input) }
}

// Refuses the index unless it's the one that a builder makes from these layers, which have to be
// sound. If its entries are all facts, are in order and are as many as the facts, none is missing.
pub fn ObjectIndex.check(self, layers: Layers, object_count: Int, part_size: PartSize)
    fails Damaged {
  proved require layers.is_sound()
  claim if succeeds { @is_sound(layers) and @bounds.list_count == object_count }
  claim never panics

  size = layers.objects.size
  width = packed.width_for(layers.relations.size - 1)
  insist(@bounds.list_count == object_count and @bounds.item_count == size and @pairs.size == size)
  insist(@pairs.width == width and @pairs.is_padded_with_zeros())

  cuts = parts.cuts(size, part_size)
  parallel.each_index(cuts.size - 1, k => @check_entries(layers, cuts[k], cuts[k + 1]))
  prove every k in 0..cuts.size - 1 {
    every entry in cuts[k]..cuts[k + 1] { @is_sound_entry(layers, entry) }
  }

  // The parts leave no entry out.
  prove every entry in 0..size { @is_sound_entry(layers, entry) } by {
    k = parts.part_with(cuts, entry)
    prove cuts[k] <= entry < cuts[k + 1]
  }
}

// Returns how many bytes a builder's index would take.
pub fn ObjectIndex.full_size(self) -> Int {
  bounds.full_size(@bounds.item_count) + packed.full_size(@pairs.size, @pairs.width)
}

const prefetch_distance = 16

simd fn ObjectIndex.check_entries(self, layers: Layers, first: Int, end: Int) fails Damaged {
  proved require layers.is_sound(), @pairs.width < 32
  proved require 0 <= first < end <= @pairs.size, @pairs.size == @bounds.item_count
  claim if succeeds {
    every entry in first..end { @is_sound_entry(layers, entry) }
  }

  claim never panics

  // The entry before the first is read too, so that the two are compared.
  start = max(first - 1, 0)
  pairs = @pairs.unpack(start, end)
  var first_facts = List.filled(pairs.size, u32(0))
  for i, pair in pairs {
    invariant first_facts.size == pairs.size
    invariant every k in 0..i {
      pairs[k] < layers.relations.size and first_facts[k] == layers.fact_bounds.first_of(pairs[k])
    }

    insist(pair < layers.relations.size)
    if pairs.get(i + prefetch_distance) is some(later) { layers.fact_bounds.prefetch_sample(later) }
    first_facts[i] = u32(layers.fact_bounds.start_of(pair))
  }

  var object = @bounds.list_of(start), lowest_allowed = 0
  for i, pair in pairs {
    invariant object == @bounds.list_at(start + i)
    invariant every entry in first..start + i { @is_sound_entry(layers, entry) }
    invariant if i > 0 and @bounds.list_at(start + i - 1) == object {
      lowest_allowed == (@relation_of(layers, start + i - 1) << 32) + pairs[i - 1] + 1
    }

    proof layers.pair_fits(pair)
    proof layers.fact_bounds.list_has_item(pair)
    if i + prefetch_distance < pairs.size {
      layers.relations.prefetch(pairs[i + prefetch_distance])
      layers.objects.prefetch(first_facts[i + prefetch_distance])
    }

    key = (layers.relations.at(pair) << 32) | Int(pair)
    insist(key >= lowest_allowed)
    insist(
      layers.objects.at(first_facts[i]) == object or layers.find_fact(pair, object) is not none
    )
    prove key == (@relation_of(layers, start + i) << 32) + pair
    prove if start + i >= first { @is_sound_entry(layers, start + i) }
    ends_object = @bounds.end_bit(start + i)
    lowest_allowed = (key + 1) & (ends_object - 1)  // That's 0 after an object's last entry.
    object += ends_object
  }
}

pub inline fn ObjectIndex.prefetch_guess(self, object: Int) { @bounds.prefetch_guess(object) }

// Starts to fetch the boundaries of a few objects' entries, and perhaps the entries too.
pub inline fn ObjectIndex.prefetch(self, objects: Span, with_entries: Bool) {
  claim never panics

  entries = @bounds.prefetch(objects)
  if with_entries { @pairs.prefetch_span(entries.widened(bounds.usual_error)) }
}

pub simd fn ObjectIndex.prefetch_relations(self, layers: Layers, object: Int) {
  all = @entries(object)
  for entry in all.start..min(all.end, all.start + few_entries) {
    layers.relations.prefetch(@pairs.at(entry))
  }
}

pub inline fn ObjectIndex.entries(self, object: Int) -> Span { @bounds.span(object) }

// Returns just those of an object's entries that have a relation.
pub simd fn ObjectIndex.entries_with(self, layers: Layers, relation: Int, object: Int) -> Span {
  claim if @is_sound(layers) {
    0 <= result.start <= result.end <= @pairs.size and every entry in 0..@pairs.size {
      (result.start <= entry < result.end)
        == (@bounds.list_at(entry) == object
          and layers.relations.item(@pairs.item(entry)) == relation)
    }
  }

  // Reading an entry's relation misses the cache, so several are read before any is branched on.
  var around_start = @entries(object), around_end = around_start
  spec all = around_start
  spec is_sorted = @rises_in(layers, all)
  proof if @is_sound(layers) { @relations_rise(layers, object) }

  // This is why reading an entry's relation can't panic.
  proof if @is_sound(layers) { @entries_have_pairs(layers) }
  while around_start.size() > (if around_start == around_end { few_entries } else { 4 }) {
    decreases around_start.size()
    invariant all.start <= around_start.start <= around_start.end <= all.end
    invariant all.start <= around_end.start and around_end.end <= all.end
    invariant around_end.size() == around_start.size()
    invariant if is_sorted { @reaches_within(layers, all, relation, around_start) }
    invariant if is_sorted { @reaches_within(layers, all, relation + 1, around_end) }

    around_start = @narrowed(layers, around_start, relation, proof_only(all))
    around_end = @narrowed(layers, around_end, relation + 1, proof_only(all))
  }

  var start = around_start.start, end = around_end.start
  for entry in around_start.start..around_start.end { layers.relations.prefetch(@pairs.at(entry)) }
  for entry in around_end.start..around_end.end {
    invariant if is_sorted {
      end <= entry and @reaches_within(layers, all, relation + 1, Span {
        start: end,
        end: if end < entry { end } else { around_end.end },
      })
    }

    end += Int(@relation(layers, entry) <= relation)
  }

  for entry in around_start.start..around_start.end {
    invariant if is_sorted {
      start <= entry and @reaches_within(layers, all, relation, Span {
        start,
        end: if start < entry { start } else { around_start.end },
      })
    }

    start += Int(@relation(layers, entry) < relation)
  }

  Span { start, end }
}

// Returns the quarter of some entries in which their relations reach a limit.
inline fn ObjectIndex.narrowed(
  self,
  layers: Layers,
  entries: Span,
  limit: Int,
  all: ProofOnly<Span>,
) -> Span {
  claim result.size() == entries.size() - 3 * (entries.size() >> 2)
  claim if entries.start <= entries.end {
    entries.start <= result.start and result.end <= entries.end
  }

  claim if @rises_in(layers, all) and @reaches_within(layers, all, limit, entries) {
    @reaches_within(layers, all, limit, result)
  }

  quarter = entries.size() >> 2
  var start = entries.start
  for k in 1..4 {
    start += quarter * Int(@relation(layers, entries.start + k * quarter) < limit)
  }

  Span { start, end: start + entries.size() - 3 * quarter }
}

pub inline fn ObjectIndex.relation(self, layers: Layers, entry: Int) -> Int {
  layers.relations.at(@pairs.at(entry))
}
