// Reads consecutive entries of the reverse index, for a query that gives an object and no subject.

part of search

data Backward { relation: u32?, object: u32, entry: Int }

inline fn backward(image: Image, relation: u32?, object: u32) -> Search {
  spec query = Query { subject: none, relation, object }
  claim result.is_for(image, query)

  entries = if relation is some(given) {
    image.by_object.entries_with(image.layers, given, object)
  } else {
    image.by_object.entries(object)
  }

  proof if image.has_sound_facts() {
    object_is_a_run(image, object)
    answers_are_a_run(image, query, entries.start, entries.end)
  }

  Search {
    remaining: entries.size(),
    scan: :backward(Backward { relation, object, entry: entries.start }),
  }
}

simd fn Backward.fill(edit self, image: Image, edit found: [Triple]) {
  proved require found.size > 0
  spec is_valid = image.has_sound_facts() and (old self).is_valid(image, found.size)
  spec entries = in_order(image, true)
  claim @entry == old @entry + found.size and @relation == old @relation and @object == old @object
  claim if is_valid { found == entries[old @entry..@entry] }

  Image { layers: stored, by_object: index, .. } = image
  start = @entry
  @entry += found.size
  proof if is_valid { entries_are_facts(image, start, @entry) }

  for i, edit triple in found {
    invariant if is_valid {
      every k in 0..i {
        found[k].subject == entries[start + k].subject and found[k].object == @object
      }
    }

    triple.subject = u32(stored.pair_bounds.list_of(index.pairs.at(start + i)))
    triple.object = @object
  }

  // The entries are sorted by relation, so if the first and the last agree, they all do.
  first = @relation else u32(index.relation(stored, start))
  last = @relation else u32(index.relation(stored, @entry - 1))
  spec placed = found
  if first == last {
    for i, edit triple in found {
      invariant every k in 0..found.size {
        found[k] == if k < i { Triple { ..placed[k], relation: first } } else { placed[k] }
      }

      triple.relation = first
    }
  } else {
    for i, edit triple in found {
      invariant every k in 0..found.size {
        found[k].subject == placed[k].subject
          and found[k].object == placed[k].object
          and (k >= i or found[k].relation == stored.relations.item(index.pairs.item(start + k)))
      }

      triple.relation = u32(index.relation(stored, start + i))
    }
  }

  prove every k in 0..found.size { not is_valid or found[k] == entries[start + k] }
  if @relation is none and @entry + found.size <= index.pairs.size {
    stored.relations.prefetch(index.pairs.at(@entry))
    stored.relations.prefetch(index.pairs.at(@entry + found.size - 1))
  }
}
