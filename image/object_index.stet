// The reverse index, for patterns that begin from the object. It lists the pairs that have each
// object, sorted by relation and then by subject. That's one number for each fact, since the layers
// give a pair's subject and relation.
//
//   bounds    where each object's entries end
//   packed    the pair of each entry

import cursor { Cursor }
import ./bounds { Bounds }
import ./layers { Layers }
import ./packed { Packed }
import ./span { Span }

pub type ObjectIndex { bounds: Bounds, pub readonly pairs: Packed }

pub fn read(edit input: Cursor) -> ObjectIndex {
  ObjectIndex { bounds: bounds.read(edit input), pairs: packed.read(edit input) }
}

pub fn ObjectIndex.entries(self, object: Int) -> Span { @bounds.span(object) }

// Returns just those of an object's entries that have a relation.
pub fn ObjectIndex.entries_with(self, layers: Layers, relation: Int, object: Int) -> Span {
  all = @entries(object)
  start = all.partition_point(entry => layers.relations.at(@pairs.at(entry)) < relation)
  rest = Span { start, end: all.end }
  Span {
    start,
    end: rest.partition_point(entry => layers.relations.at(@pairs.at(entry)) == relation),
  }
}
