// Why an object's facts are side by side in the reverse index.

part of search

spec fn Backward.is_valid(self, image: Image, size: Int) -> Bool {
  entries = in_order(image, true)
  0 <= @entry and @entry + size <= entries.size and every i in @entry..@entry + size {
    entries[i].object == @object and (@relation is none or @relation == entries[i].relation)
  }
}

proof fn object_is_a_run(image: Image, object: Int) {
  require image.has_sound_facts()

  index = image.by_object
  claim every i in 0..index.pairs.size {
    index.facts(image.layers)[i].relation == image.layers.relations.item(index.pairs.item(i))
      and (index.facts(image.layers)[i].object == object) == (index.bounds.list_at(i) == object)
  } by {
    index.entry_is(image.layers, i)
  }
}

// One object's entries are sorted by relation.
proof fn entries_are_facts(image: Image, start: Int, end: Int) {
  index = image.by_object
  entries = index.facts(image.layers)

  require image.has_sound_facts(), 0 <= start < end <= entries.size
  require every i in start..end { entries[i].object == entries[start].object }

  claim every i in start..end {
    index.pairs.item(i) < image.layers.relations.size
      and entries[i].subject == image.layers.pair_bounds.list_at(index.pairs.item(i))
      and entries[i].relation == image.layers.relations.item(index.pairs.item(i))
      and entries[start].relation <= entries[i].relation <= entries[end - 1].relation
  } by {
    index.entry_is(image.layers, i)
    if start < i { index.entries_rise(image.layers, start, i) }
    if i < end - 1 { index.entries_rise(image.layers, i, end - 1) }
  }
}
