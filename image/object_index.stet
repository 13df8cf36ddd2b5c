// The reverse index, for patterns that begin from the object. It lists the pairs that have each
// object, sorted by relation and then by subject. That's one number for each fact, since the layers
// give a pair's subject and relation.
//
//   bounds    where each object's entries end
//   packed    the pair of each entry

import cursor { Cursor }
import ./bounds { Bounds }
import ./layers { Layers }
import ./packed { Packed }
import ./span { Span }

// It's quicker to read this many entries' relations than to search them.
const few_entries = 24

pub type ObjectIndex { bounds: Bounds, pub readonly pairs: Packed }

pub fn read(edit input: Cursor) -> ObjectIndex {
  ObjectIndex { bounds: bounds.read(edit input), pairs: packed.read(edit input) }
}

// Starts to fetch the boundaries of a few objects' entries, and perhaps the entries too.
pub inline fn ObjectIndex.prefetch(self, objects: Span, with_entries: Bool) {
  entries = @bounds.prefetch(objects)
  if with_entries { @pairs.prefetch_span(entries.widened(bounds.usual_error)) }
}

pub simd fn ObjectIndex.prefetch_relations(self, layers: Layers, object: Int) {
  all = @entries(object)
  for entry in all.start..min(all.end, all.start + few_entries) {
    layers.relations.prefetch(@pairs.at(entry))
  }
}

pub inline fn ObjectIndex.entries(self, object: Int) -> Span { @bounds.span(object) }

// Returns just those of an object's entries that have a relation.
pub simd fn ObjectIndex.entries_with(self, layers: Layers, relation: Int, object: Int) -> Span {
  // Reading an entry's relation misses the cache, so several are read before any is branched on.
  var around_start = @entries(object), around_end = around_start
  while around_start.size() > (if around_start == around_end { few_entries } else { 4 }) {
    around_start = @narrowed(layers, around_start, relation)
    around_end = @narrowed(layers, around_end, relation + 1)
  }

  var start = around_start.start, end = around_end.start
  for entry in around_start.start..around_start.end { layers.relations.prefetch(@pairs.at(entry)) }
  for entry in around_end.start..around_end.end { end += Int(@relation(layers, entry) <= relation) }
  for entry in around_start.start..around_start.end {
    start += Int(@relation(layers, entry) < relation)
  }

  Span { start, end }
}

// Returns the quarter of some entries in which their relations reach a limit.
inline fn ObjectIndex.narrowed(self, layers: Layers, entries: Span, limit: Int) -> Span {
  quarter = entries.size() >> 2
  var start = entries.start
  for k in 1..4 {
    start += quarter * Int(@relation(layers, entries.start + k * quarter) < limit)
  }

  Span { start, end: start + entries.size() - 3 * quarter }
}

pub inline fn ObjectIndex.relation(self, layers: Layers, entry: Int) -> Int {
  layers.relations.at(@pairs.at(entry))
}
