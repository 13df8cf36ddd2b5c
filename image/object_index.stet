// The reverse index, for patterns that begin from the object. It lists the pairs that have each
// object, sorted by relation and then by subject. That's one number for each fact, since the layers
// give a pair's subject and relation.
//
//   bounds    where each object's entries end
//   packed    the pair of each entry

import cursor { Cursor }
import ./bounds { Bounds }
import ./groups
import ./layers { Layers }
import ./packed { Packed }
import ./span { Span }

pub type ObjectIndex { bounds: Bounds, pub readonly pairs: Packed }

// `pairs` has to be sorted by relation and then by subject, and every object has to have a fact.
pub fn put(edit out: List<u8>, layers: Layers, object_count: Size, pairs: [u32]) {
  objects = layers.objects
  var by_object = groups.with_room(object_count, objects.size, u32(0), fact => objects.at(fact))
  for pair in pairs {
    facts = layers.fact_bounds.span(pair)
    for fact in facts.start..facts.end { by_object.add(objects.at(fact), pair) }
  }

  bounds.put(edit out, by_object.starts)
  packed.put(edit out, objects.size, i => by_object.items[i])
}

pub fn read(edit input: Cursor) -> ObjectIndex {
  ObjectIndex { bounds: bounds.read(edit input), pairs: packed.read(edit input) }
}

pub fn ObjectIndex.entries(self, object: Int) -> Span { @bounds.span(object) }

// Returns just those of an object's entries that have a relation.
pub fn ObjectIndex.entries_with(self, layers: Layers, relation: Int, object: Int) -> Span {
  all = @entries(object)
  start = all.partition_point(entry => layers.relations.at(@pairs.at(entry)) < relation)
  rest = Span { start, end: all.end }
  Span {
    start,
    end: rest.partition_point(entry => layers.relations.at(@pairs.at(entry)) == relation),
  }
}
