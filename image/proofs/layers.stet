// Why sound layers have no fact twice, and have a subject's or a pair's facts side by side.

part of layers

// Whether an item is below the limit, and above the one before it in its list.
spec fn is_in_order(lists: Bounds, items: Packed, limit: Int, i: Int) -> Bool {
  items.item(i) < limit
    and (i == 0 or lists.list_at(i - 1) != lists.list_at(i) or items.item(i - 1) < items.item(i))
}

spec fn is_sound_layer(lists: Bounds, items: Packed, limit: Int) -> Bool {
  opaque

  every i in 0..items.size { is_in_order(lists, items, limit, i) }
}

proof fn list_rises(lists: Bounds, items: Packed, limit: Int, i: Int, j: Int) {
  require is_sound_layer(lists, items, limit), 0 <= i < j < items.size
  require lists.list_at(i) == lists.list_at(j)
  claim items.item(i) < items.item(j)
  decreases j

  unfold is_sound_layer(lists, items, limit)
  if i < j - 1 { list_rises(lists, items, limit, i, j - 1) }
}

proof fn whole_list_rises(lists: Bounds, items: Packed, limit: Int, list: Int) {
  require is_sound_layer(lists, items, limit), lists.item_count == items.size
  claim items.rises_in(lists.first_of(list), lists.first_of(list + 1))

  start = lists.first_of(list)
  prove every j in start..lists.first_of(list + 1) {
    every i in start..j { items.item(i) < items.item(j) }
  } by {
    list_rises(lists, items, limit, i, j)
  }
}

// In sound layers, no number is too large for a Triple.
pub proof fn Layers.pair_fits(self, pair: Int) {
  require @is_sound(), 0 <= pair < @relations.size
  claim @pair_bounds.list_at(pair) < bounds.max_items and @relations.item(pair) < bounds.max_items
}

pub proof fn Layers.fact_is(self, i: Int) {
  require @is_sound(), 0 <= i < @objects.size

  pair = @fact_bounds.list_at(i)
  claim 0 <= pair < @relations.size
  claim @facts()[i].subject == @pair_bounds.list_at(pair)
  claim @facts()[i].relation == @relations.item(pair)
  claim @facts()[i].object == @objects.item(i)

  @pair_fits(pair)
}

pub proof fn Layers.pair_is_named(self, counts: Counts, pair: Int) {
  require @is_named(counts), 0 <= pair < @relations.size
  claim @pair_bounds.list_at(pair) < counts.subjects and @relations.item(pair) < counts.relations
}

pub proof fn Layers.fact_is_named(self, counts: Counts, i: Int) {
  require @is_sound(), @is_named(counts), 0 <= i < @objects.size
  claim counts.has(@facts()[i])
}

pub proof fn Layers.pairs_rise(self, i: Int, j: Int) {
  require @is_sound(), 0 <= i < j < @relations.size
  claim @pair_bounds.list_at(i) <= @pair_bounds.list_at(j)
  claim @pair_bounds.list_at(i) < @pair_bounds.list_at(j) or @relations.item(i) < @relations.item(j)
}

pub proof fn Layers.facts_rise(self, i: Int, j: Int) {
  require @is_sound(), 0 <= i < j < @objects.size
  claim @facts()[i].is_before(@facts()[j])

  @fact_is(j)
  @fact_bounds.lists_rise(i, j)
  if @fact_bounds.list_at(i) == @fact_bounds.list_at(j) {
    list_rises(@fact_bounds, @objects, bounds.max_items, i, j)
  } else {
    @pairs_rise(@fact_bounds.list_at(i), @fact_bounds.list_at(j))
  }
}

pub proof fn Layers.facts_are_distinct(self) {
  require @is_sound()
  claim @facts().all_distinct(fact => fact)

  prove every j in 0..@objects.size {
    every i in 0..j { @facts()[i] != @facts()[j] }
  } by {
    @facts_rise(i, j)
  }
}

// The facts with a pair's subject and relation are just those in its own list.
pub proof fn Layers.fact_is_in_pair(self, pair: Int, i: Int) {
  require @is_sound(), 0 <= pair < @relations.size, 0 <= i < @objects.size

  fact = @facts()[i]
  claim (fact.subject == @pair_bounds.list_at(pair) and fact.relation == @relations.item(pair))
    == (@fact_bounds.list_at(i) == pair)

  own = @fact_bounds.list_at(i)
  @fact_is(i)
  if own < pair { @pairs_rise(own, pair) }
  if pair < own { @pairs_rise(pair, own) }
}
