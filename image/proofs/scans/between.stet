// What a scan between a subject and an object has left to list, and why a leap loses none of it.

part of search

spec fn Between.query(self) -> Query {
  Query { subject: @subject, relation: none, object: @object }
}

spec fn Between.rest(self, image: Image) -> [Triple] { @rest_from(image, @untried.start) }

spec fn Between.rest_from(self, image: Image, at: Int) -> [Triple] {
  layers = image.layers
  match @tries {
    :facts => fitting(layers.facts(), @query(), at, @untried.end)
    :pairs => fitting(
      layers.facts(),
      @query(),
      layers.fact_bounds.first_of(at),
      layers.fact_bounds.first_of(@untried.end),
    )
    :entries => fitting(image.by_object.facts(layers), @query(), at, @untried.end)
  }
}

spec fn Between.is_valid(self, image: Image) -> Bool {
  layers = image.layers
  (first, end) = match @tries {
    :facts => (first_fact(layers, @subject), first_fact(layers, @subject + 1))
    :pairs => (@pairs.start, @pairs.end)
    :entries =>
      (image.by_object.bounds.first_of(@object), image.by_object.bounds.first_of(@object + 1))
  }

  image.by_object.is_sound(layers)
    and @subject < layers.pair_bounds.list_count
    and @pairs.start == layers.pair_bounds.first_of(@subject)
    and @pairs.end == layers.pair_bounds.first_of(@subject + 1)
    and first <= @untried.start
    and @untried.end == end
    and (@tries is :facts or @untried.start <= end and @object < image.by_object.bounds.list_count)
}

spec fn Between.is_fact_of(self, image: Image, pair: Int, fact: Triple) -> Bool {
  0 <= pair < image.layers.relations.size
    and fact.subject == @subject
    and fact.relation == image.layers.relations.item(pair)
    and fact.object == @object
}

// Whether `found` is the pair of the first of some facts, and `after` has the others.
spec fn Between.takes(self, image: Image, before: [Triple], found: Int?, after: [Triple]) -> Bool {
  if found is some(pair) {
    before.size > 0 and @is_fact_of(image, pair, before[0]) and after == before[1..]
  } else {
    after == before
  }
}

proof fn Between.tries_fact(self, image: Image, at: Int) {
  require @is_valid(image), @tries is :facts, @untried.start <= at < @untried.end

  layers = image.layers
  found = if layers.objects.item(at) == @object {
    some(layers.fact_bounds.list_at(at))
  } else {
    none
  }

  claim @takes(image, @rest_from(image, at), found, @rest_from(image, at + 1))

  layers.fact_is(at)
  fitting_steps(layers.facts(), @query(), at, @untried.end)
}

proof fn Between.tries_pair(self, image: Image, at: Int, fact: Int?) {
  require @is_valid(image), @tries is :pairs, @untried.start <= at < @untried.end

  layers = image.layers

  require if fact is some(i) {
    0 <= i < layers.objects.size
      and layers.fact_bounds.list_at(i) == at
      and layers.objects.item(i) == @object
  } else {
    not layers.has_fact(at, @object)
  }

  found = if fact is not none { some(at) } else { none }
  claim @takes(image, @rest_from(image, at), found, @rest_from(image, at + 1))

  facts = layers.facts()
  start = layers.fact_bounds.first_of(at)
  end = layers.fact_bounds.first_of(at + 1)
  last = layers.fact_bounds.first_of(@untried.end)
  pair_has_object_once(layers, at, @object, fact)
  fitting_splits(facts, @query(), start, end, last)
  if fact is some(i) {
    layers.fact_is(i)
    fitting_narrows(facts, @query(), start, end, i, i + 1)
    all_fit(facts, @query(), i, i + 1)
  } else {
    none_fit(facts, @query(), start, end)
  }
}

proof fn Between.tries_entry(self, image: Image, at: Int) {
  require @is_valid(image), @tries is :entries, @untried.start <= at < @untried.end

  pair = image.by_object.pairs.item(at)
  found = if @pairs.start <= pair < @pairs.end { some(pair) } else { none }
  claim @takes(image, @rest_from(image, at), found, @rest_from(image, at + 1))

  image.by_object.entry_is(image.layers, at)
  fitting_steps(image.by_object.facts(image.layers), @query(), at, @untried.end)
}

spec fn Tries.rank_of(self, image: Image, at: Int) -> (Int, Int) {
  pair = if self is :entries { image.by_object.pairs.item(at) } else { at }
  (image.layers.relations.item(pair), pair)
}

// All of the subject's pairs, or all of the object's entries.
spec fn Between.whole(self, image: Image, list: Tries) -> Span {
  lists = image.by_object.bounds
  if list is :entries {
    Span { start: lists.first_of(@object), end: lists.first_of(@object + 1) }
  } else {
    @pairs
  }
}

proof fn Between.ranks_rise(self, image: Image, list: Tries, i: Int, j: Int) {
  require @is_valid(image), @whole(image, list).start <= i <= j < @whole(image, list).end
  claim list.rank_of(image, i) <= list.rank_of(image, j)

  (layers, index) = (image.layers, image.by_object)
  if i < j and list is :entries {
    index.entry_is(layers, i)
    index.entry_is(layers, j)
    index.entries_rise(layers, i, j)
    if index.pairs.item(j) < index.pairs.item(i) {
      layers.pairs_rise(index.pairs.item(j), index.pairs.item(i))
    }
  } else if i < j {
    layers.pairs_rise(i, j)
  }
}

// `at` and `landing` are what a leap's two searches found.
proof fn Between.leaps_over_no_match(self, image: Image, at: Int, landing: Int) {
  other = if @tries is :pairs { Tries.entries } else { Tries.pairs }
  others = @whole(image, other)

  require @is_valid(image), @tries is not :facts
  require others.start <= at <= others.end, @untried.start <= landing <= @untried.end
  require at == others.start or other.rank_of(image, at - 1) < @tries.rank_of(image, @untried.start)
  require at == others.end
    or landing == @untried.start
    or @tries.rank_of(image, landing - 1) < other.rank_of(image, at)

  claim @rest_from(image, landing) == @rest(image)

  prove every i in @untried.start..landing {
    every j in others.start..others.end { @tries.rank_of(image, i) != other.rank_of(image, j) }
  } by {
    if j < at {
      @ranks_rise(image, other, j, at - 1)
      @ranks_rise(image, @tries, @untried.start, i)
    } else {
      @ranks_rise(image, @tries, i, landing - 1)
      @ranks_rise(image, other, at, j)
    }
  }

  if @tries is :pairs { @skips_pairs(image, landing) } else { @skips_entries(image, landing) }
}

// A pair that's none of the object's entries doesn't have the object.
proof fn Between.skips_pairs(self, image: Image, landing: Int) {
  (layers, index) = (image.layers, image.by_object)
  entries = @whole(image, :entries)

  require @is_valid(image), @tries is :pairs, @untried.start <= landing <= @untried.end
  require every pair in @untried.start..landing {
    every entry in entries.start..entries.end { index.pairs.item(entry) != pair }
  }

  claim @rest_from(image, landing) == @rest(image)

  start = layers.fact_bounds.first_of(@untried.start)
  middle = layers.fact_bounds.first_of(landing)
  end = layers.fact_bounds.first_of(@untried.end)
  prove every i in start..middle { not @query().fits(layers.facts()[i]) } by {
    layers.fact_is(i)
    index.fact_has_entry(layers, i)

    // The fact's pair is skipped, so the entry that it has is some other object's.
    pair = layers.fact_bounds.list_at(i)
    prove @untried.start <= pair < landing
    prove every entry in 0..index.pairs.size {
      index.pairs.item(entry) != pair or index.bounds.list_at(entry) != @object
    }
  }

  fitting_narrows(layers.facts(), @query(), start, end, middle, end)
}

// An entry that's none of the subject's pairs doesn't have the subject.
proof fn Between.skips_entries(self, image: Image, landing: Int) {
  (layers, index) = (image.layers, image.by_object)

  require @is_valid(image), @tries is :entries, @untried.start <= landing <= @untried.end
  require every entry in @untried.start..landing {
    every pair in @pairs.start..@pairs.end {
      Tries.entries.rank_of(image, entry) != Tries.pairs.rank_of(image, pair)
    }
  }

  claim @rest_from(image, landing) == @rest(image)

  entries = index.facts(layers)
  prove every i in @untried.start..landing { not @query().fits(entries[i]) } by {
    index.entry_is(layers, i)
  }

  fitting_narrows(entries, @query(), @untried.start, @untried.end, landing, @untried.end)
}

proof fn fitting_is_sorted(facts: [Triple], query: Query, start: Int) {
  require 0 <= start <= facts.size
  require every j in 0..facts.size {
    every i in 0..j {
      not query.fits(facts[i]) or not query.fits(facts[j]) or facts[i].is_before(facts[j])
    }
  }

  decreases facts.size - start

  found = fitting(facts, query, start, facts.size)
  claim every i in 1..found.size { found[i - 1].is_before(found[i]) }
  claim found.size == 0
    or any i in start..facts.size { facts[i] == found[0] and query.fits(facts[i]) }

  if start < facts.size { fitting_is_sorted(facts, query, start + 1) }
}

// Between a subject and an object, the reverse index has the facts in the layers' order.
proof fn entries_give_same_order(image: Image, query: Query) {
  require image.by_object.is_sound(image.layers),
    query.subject is not none,
    query.object is not none

  facts = image.layers.facts()
  entries = image.by_object.facts(image.layers)
  claim fitting(entries, query, 0, entries.size) == fitting(facts, query, 0, facts.size)

  prove every j in 0..facts.size {
    every i in 0..j { facts[i].is_before(facts[j]) }
  } by {
    image.layers.facts_rise(i, j)
  }

  prove every j in 0..entries.size {
    every i in 0..j {
      not query.fits(entries[i]) or not query.fits(entries[j]) or entries[i].is_before(entries[j])
    }
  } by {
    image.by_object.entries_rise(image.layers, i, j)
  }

  fitting_is_sorted(facts, query, 0)
  fitting_is_sorted(entries, query, 0)
  image.by_object.has_each_fact_once(image.layers)
  permutation_filter(entries, facts, fact => query.fits(fact))
  sorted_orders_agree(
    fitting(entries, query, 0, entries.size),
    fitting(facts, query, 0, facts.size),
  )
}

proof fn sorted_orders_agree(a: [Triple], b: [Triple]) {
  require is_permutation(a, b)
  require every i in 1..a.size { a[i - 1].is_before(a[i]) }
  require every i in 1..b.size { b[i - 1].is_before(b[i]) }
  claim a == b

  permutation_sorted(a, b, (x, y) => x.is_before(y))
}

// Whichever it tries, a new scan has all the answers.
proof fn Between.has_all_answers(self, image: Image) {
  require image.has_sound_facts(), @is_valid(image)

  layers = image.layers

  require @untried.start == match @tries {
    :facts => first_fact(layers, @subject)
    :pairs => @pairs.start
    :entries => image.by_object.bounds.first_of(@object)
  }

  claim @rest(image) == answers(image, @query())

  subject_is_a_run(layers, @subject)
  if @tries is :entries {
    entries = image.by_object.facts(layers)
    object_is_a_run(image, @object)
    fitting_narrows(entries, @query(), 0, entries.size, @untried.start, @untried.end)
    entries_give_same_order(image, @query())
    answers_are_within(image, @query(), 0, layers.objects.size)
  } else {
    answers_are_within(
      image,
      @query(),
      first_fact(layers, @subject),
      first_fact(layers, @subject + 1),
    )
  }
}

proof fn shifting_in_a_bit(found: u64, bit: u64) {
  require found < 1 << 62, bit <= 1

  shifted = (found <<% 1) | bit
  claim shifted == 2 * found + bit by bits
  claim shifted.count_ones() == found.count_ones() + bit by bits
  claim shifted == 0
    or shifted.trailing_zeros() == if bit == 1 { 0 } else { found.trailing_zeros() + 1 } by bits
}
