// Why a sound reverse index has each fact once.

part of object_index

spec fn ObjectIndex.relation_of(self, layers: Layers, entry: Int) -> Int {
  layers.relations.item(@pairs.item(entry))
}

// Whether an entry is a fact, and comes after the one before it.
spec fn ObjectIndex.is_sound_entry(self, layers: Layers, entry: Int) -> Bool {
  @pairs.item(entry) < layers.relations.size
    and layers.has_fact(@pairs.item(entry), @bounds.list_at(entry))
    and (entry == 0
      or @bounds.list_at(entry - 1) != @bounds.list_at(entry)
      or @relation_of(layers, entry - 1) < @relation_of(layers, entry)
      or @relation_of(layers, entry - 1) == @relation_of(layers, entry)
        and @pairs.item(entry - 1) < @pairs.item(entry))
}

spec fn ObjectIndex.has_sound_entries(self, layers: Layers) -> Bool {
  opaque

  every entry in 0..@pairs.size { @is_sound_entry(layers, entry) }
}

pub proof fn ObjectIndex.entry_is(self, layers: Layers, entry: Int) {
  require @is_sound(layers), 0 <= entry < @pairs.size

  fact = @facts(layers)[entry]
  claim @pairs.item(entry) < layers.relations.size and layers.facts().has(fact)
  claim fact.subject == layers.pair_bounds.list_at(@pairs.item(entry))
  claim fact.relation == layers.relations.item(@pairs.item(entry))
  claim fact.object == @bounds.list_at(entry)

  unfold @has_sound_entries(layers)
  prove @is_sound_entry(layers, entry)
  layers.pair_fits(@pairs.item(entry))
}

proof fn ObjectIndex.entries_have_pairs(self, layers: Layers) {
  require @is_sound(layers)
  claim every entry in 0..@pairs.size { @pairs.item(entry) < layers.relations.size } by {
    @entry_is(layers, entry)
  }
}

pub proof fn ObjectIndex.entries_rise(self, layers: Layers, i: Int, j: Int) {
  require @is_sound(layers), 0 <= i < j < @pairs.size
  claim @facts(layers)[i].is_before_by_object(@facts(layers)[j])
  decreases j

  @entry_is(layers, j - 1)
  @entry_is(layers, j)
  unfold @has_sound_entries(layers)
  prove @is_sound_entry(layers, j)
  if @pairs.item(j - 1) < @pairs.item(j) { layers.pairs_rise(@pairs.item(j - 1), @pairs.item(j)) }
  @bounds.lists_rise(j - 1, j)
  prove @facts(layers)[j - 1].is_before_by_object(@facts(layers)[j])
  if i < j - 1 { @entries_rise(layers, i, j - 1) }
}

// The entries are distinct facts, and there are as many as there are facts.
pub proof fn ObjectIndex.has_each_fact_once(self, layers: Layers) {
  require @is_sound(layers)
  claim is_permutation(@facts(layers), layers.facts())

  entries = @facts(layers)
  prove every j in 0..entries.size {
    every i in 0..j { entries[i] != entries[j] }
  } by {
    @entries_rise(layers, i, j)
  }

  prove every i in 0..entries.size { layers.facts().has(entries[i]) } by { @entry_is(layers, i) }
  pigeonhole(entries, fact => fact, layers.facts())
  lists.same_members_once(entries, layers.facts())
}

// A fact's object has an entry for the fact's pair.
pub proof fn ObjectIndex.fact_has_entry(self, layers: Layers, i: Int) {
  require @is_sound(layers), 0 <= i < layers.objects.size
  claim any entry in 0..@pairs.size {
    @pairs.item(entry) == layers.fact_bounds.list_at(i)
      and @bounds.list_at(entry) == layers.objects.item(i)
  }

  @has_each_fact_once(layers)
  entry = @facts(layers).find(layers.facts()[i]) else 0
  @entry_is(layers, entry)
  layers.fact_is(i)
  layers.fact_is_in_pair(@pairs.item(entry), i)
}

// Whether the place where the relations of some entries reach a limit is in a smaller span.
spec fn ObjectIndex.reaches_within(
  self,
  layers: Layers,
  all: Span,
  limit: Int,
  around: Span,
) -> Bool {
  all.start <= around.start <= around.end <= all.end
    and (every entry in all.start..around.start { @relation_of(layers, entry) < limit })
    and (every entry in around.end..all.end { @relation_of(layers, entry) >= limit })
}

spec fn ObjectIndex.rises_in(self, layers: Layers, all: Span) -> Bool {
  every j in all.start..all.end {
    every i in all.start..j { @relation_of(layers, i) <= @relation_of(layers, j) }
  }
}

proof fn ObjectIndex.relations_rise(self, layers: Layers, object: Int) {
  require @is_sound(layers)

  all = Span { start: @bounds.first_of(object), end: @bounds.first_of(object + 1) }
  claim @rises_in(layers, all)

  prove every j in all.start..all.end {
    every i in all.start..j { @relation_of(layers, i) <= @relation_of(layers, j) }
  } by {
    @entry_is(layers, i)
    @entry_is(layers, j)
    @entries_rise(layers, i, j)
  }
}
