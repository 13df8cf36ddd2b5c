// A few facts, which a search produces in one go. It doesn't use the heap.

import ./layers { Triple }

pub const capacity = 64

pub const zero = Triple { subject: 0, relation: 0, object: 0 }

pub type Triples { pub readonly size: Int where 0 <= it <= capacity, items: [Triple; capacity] }

pub spec fn Triples.list(self) -> [Triple] { @items[..@size] }

pub inline fn Triples.new() -> Triples { Triples { size: 0, items: [zero; capacity] } }
pub inline fn Triples.room(self) -> Size { capacity - @size }

pub inline fn Triples.at(self, i: Int) -> Triple {
  require 0 <= i < @size

  @items[i]
}

pub inline fn Triples.push(edit self, triple: Triple) {
  claim @list() == (old self).list() + [triple]

  @items[@size] = triple
  @size += 1
}

// Adds copies of a fact, until there are `size`.
pub inline fn Triples.grow_to(edit self, size: Int, triple: Triple) {
  claim @size == max(size, old @size) and (old self).list().is_prefix_of(@list())
  claim every i in old @size..@size { @list()[i] == triple }

  while @size < size { @push(triple) }
}

// Adds some facts, and returns them to be filled in.
pub inline fn Triples.grow_by(edit self, count: Size) -> edit [Triple] {
  @size += count
  @items[@size - count..@size]
}

pub inline fn Triples.remove_first(edit self, count: Int) {
  claim 0 <= count <= old @size and @list() == (old self).list()[count..]

  if count < @size { @items.copy_items(count, 0, @size - count) }
  @size -= count
}
