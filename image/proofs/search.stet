// What each kind of scan has left to list, and why that begins as all the facts that fit.

part of search

// The facts that fit a query, of those from `start` up to `end`.
spec fn fitting(facts: [Triple], query: Query, start: Int, end: Int) -> [Triple] {
  opaque

  claim result.size <= max(end - start, 0)

  if 0 <= start <= end <= facts.size {
    facts[start..end].filter(fact => query.fits(fact))
  } else {
    []
  }
}

proof fn fitting_splits(facts: [Triple], query: Query, start: Int, middle: Int, end: Int) {
  require 0 <= start <= middle <= end <= facts.size
  claim fitting(facts, query, start, end)
    == fitting(facts, query, start, middle) + fitting(facts, query, middle, end)

  unfold fitting(facts, query, start, end)
  unfold fitting(facts, query, start, middle)
  unfold fitting(facts, query, middle, end)
}

proof fn all_fit(facts: [Triple], query: Query, start: Int, end: Int) {
  require 0 <= start <= end <= facts.size, every i in start..end { query.fits(facts[i]) }
  claim fitting(facts, query, start, end) == facts[start..end]

  unfold fitting(facts, query, start, end)
}

proof fn none_fit(facts: [Triple], query: Query, start: Int, end: Int) {
  require 0 <= start <= end <= facts.size, every i in start..end { not query.fits(facts[i]) }
  claim fitting(facts, query, start, end) == []
}

proof fn fitting_steps(facts: [Triple], query: Query, at: Int, end: Int) {
  require 0 <= at < end <= facts.size

  rest = fitting(facts, query, at + 1, end)
  claim fitting(facts, query, at, end)
    == if query.fits(facts[at]) { [facts[at]] + rest } else { rest }
}

// Looking at a wider range finds no more, if nothing fits outside the narrower one.
proof fn fitting_narrows(facts: [Triple], query: Query, from: Int, to: Int, start: Int, end: Int) {
  require 0 <= from <= start <= end <= to <= facts.size
  require every i in from..to { start <= i < end or not query.fits(facts[i]) }
  claim fitting(facts, query, from, to) == fitting(facts, query, start, end)
}

proof fn answers_are_within(image: Image, query: Query, start: Int, end: Int) {
  facts = in_order(image, query.is_backward())

  require 0 <= start <= end <= facts.size
  require every i in 0..facts.size { start <= i < end or not query.fits(facts[i]) }

  claim answers(image, query) == fitting(facts, query, start, end)

  fitting_narrows(facts, query, 0, facts.size, start, end)
  unfold fitting(facts, query, 0, facts.size)
  unfold answers(image, query)
}

proof fn answers_are_a_run(image: Image, query: Query, start: Int, end: Int) {
  facts = in_order(image, query.is_backward())

  require 0 <= start <= end <= facts.size
  require every i in 0..facts.size { query.fits(facts[i]) == (start <= i < end) }

  claim answers(image, query) == facts[start..end]

  answers_are_within(image, query, start, end)
  all_fit(facts, query, start, end)
}

// Forward scans.

spec fn first_fact(layers: Layers, subject: Int) -> Int {
  layers.fact_bounds.first_of(layers.pair_bounds.first_of(subject))
}

proof fn subject_is_a_run(layers: Layers, subject: Int) {
  require layers.is_sound(), 0 <= subject < layers.pair_bounds.list_count

  start = first_fact(layers, subject)
  end = first_fact(layers, subject + 1)
  claim start < end and layers.fact_bounds.list_at(start) == layers.pair_bounds.first_of(subject)
  claim every i in 0..layers.objects.size {
    (layers.facts()[i].subject == subject) == (start <= i < end)
  }
}

// What a query that gives a subject and a relation can learn from their pair.
proof fn pair_is_a_run(layers: Layers, subject: Int, relation: Int, pair: Int) {
  require layers.is_sound(), 0 <= pair < layers.relations.size
  require layers.pair_bounds.list_at(pair) == subject, layers.relations.item(pair) == relation

  start = layers.fact_bounds.first_of(pair)
  end = layers.fact_bounds.first_of(pair + 1)
  facts = layers.facts()
  claim start < end and layers.fact_bounds.list_at(start) == pair
  claim every i in 0..facts.size {
    (facts[i].subject == subject and facts[i].relation == relation) == (start <= i < end)
  }

  prove every i in 0..facts.size {
    (facts[i].subject == subject and facts[i].relation == relation) == (start <= i < end)
  } by {
    layers.fact_is_in_pair(pair, i)
  }
}

proof fn no_pair_no_answers(image: Image, query: Query) {
  layers = image.layers

  require layers.is_sound(), query.subject is not none, query.relation is not none
  require every pair in 0..layers.relations.size {
    query.subject != layers.pair_bounds.list_at(pair)
      or query.relation != layers.relations.item(pair)
  }

  claim answers(image, query) == []

  answers_are_a_run(image, query, 0, 0)
}

// A pair has an object at most once.
proof fn pair_has_object_once(layers: Layers, pair: Int, object: Int, found: Int?) {
  require layers.is_sound(), 0 <= pair < layers.relations.size
  require if found is some(fact) {
    0 <= fact < layers.objects.size
      and layers.fact_bounds.list_at(fact) == pair
      and layers.objects.item(fact) == object
  } else {
    not layers.has_fact(pair, object)
  }

  claim every i in layers.fact_bounds.first_of(pair)..layers.fact_bounds.first_of(pair + 1) {
    (layers.facts()[i].object == object) == (found == i)
  } by {
    if found is some(fact) and fact != i { layers.facts_rise(min(i, fact), max(i, fact)) }
  }
}

// Backward scans.

spec fn Backward.is_valid(self, image: Image, size: Int) -> Bool {
  entries = in_order(image, true)
  0 <= @entry and @entry + size <= entries.size and every i in @entry..@entry + size {
    entries[i].object == @object and (@relation is none or @relation == entries[i].relation)
  }
}

proof fn object_is_a_run(image: Image, object: Int) {
  require image.has_sound_facts()

  index = image.by_object
  claim every i in 0..index.pairs.size {
    index.facts(image.layers)[i].relation == image.layers.relations.item(index.pairs.item(i))
      and (index.facts(image.layers)[i].object == object) == (index.bounds.list_at(i) == object)
  } by {
    index.entry_is(image.layers, i)
  }
}

// One object's entries are sorted by relation.
proof fn entries_are_facts(image: Image, start: Int, end: Int) {
  index = image.by_object
  entries = index.facts(image.layers)

  require image.has_sound_facts(), 0 <= start < end <= entries.size
  require every i in start..end { entries[i].object == entries[start].object }

  claim every i in start..end {
    index.pairs.item(i) < image.layers.relations.size
      and entries[i].subject == image.layers.pair_bounds.list_at(index.pairs.item(i))
      and entries[i].relation == image.layers.relations.item(index.pairs.item(i))
      and entries[start].relation <= entries[i].relation <= entries[end - 1].relation
  } by {
    index.entry_is(image.layers, i)
    if start < i { index.entries_rise(image.layers, start, i) }
    if i < end - 1 { index.entries_rise(image.layers, i, end - 1) }
  }
}

// Scans along a relation.

spec fn AlongRelation.query(self) -> Query {
  Query { subject: none, relation: @relation, object: none }
}

spec fn AlongRelation.rest(self, image: Image) -> [Triple] {
  start = if @is_pair_over { image.layers.fact_bounds.first_of(@pairs_passed) } else { @fact }
  fitting(image.layers.facts(), @query(), start, image.layers.objects.size)
}

spec fn AlongRelation.is_valid(self, image: Image) -> Bool {
  layers = image.layers
  image.has_sound_facts()
    and @relation < image.relations.size
    and 0 <= @pairs_passed <= layers.relations.size
    and image.by_relation.reads_from(layers, @relation, @pairs, @pairs_passed)
    and (@is_pair_over
      or 0 <= @fact < layers.objects.size
        and layers.fact_bounds.list_at(@fact) == @pairs_passed - 1
        and layers.relations.item(@pairs_passed - 1) == @relation
        and layers.pair_bounds.list_at(@pairs_passed - 1) == @subject)
}

proof fn AlongRelation.skips_to_next_pair(self, image: Image) {
  require @is_valid(image), @is_pair_over

  layers = image.layers
  next = layers.fact_bounds.first_of(layers.next_pair_with(@relation, @pairs_passed))
  claim @rest(image) == fitting(layers.facts(), @query(), next, layers.objects.size)
  claim if @rest(image).size > 0 {
    layers.next_pair_with(@relation, @pairs_passed) < layers.relations.size
  }

  start = layers.fact_bounds.first_of(@pairs_passed)
  prove every i in start..next { not @query().fits(layers.facts()[i]) } by { layers.fact_is(i) }

  fitting_narrows(layers.facts(), @query(), start, layers.objects.size, next, layers.objects.size)
}

// A scan along a relation first gives each fact its position in place of its object.
spec fn stands_in_for(layers: Layers, placed: Triple, fact: Triple) -> Bool {
  placed.object < layers.objects.size
    and placed.subject == fact.subject
    and placed.relation == fact.relation
    and layers.objects.item(placed.object) == fact.object
}

// Scans between a subject and an object.

spec fn Between.query(self) -> Query {
  Query { subject: @subject, relation: none, object: @object }
}

spec fn Between.rest(self, image: Image) -> [Triple] { @rest_from(image, @untried.start) }

spec fn Between.rest_from(self, image: Image, at: Int) -> [Triple] {
  layers = image.layers
  match @tries {
    :facts => fitting(layers.facts(), @query(), at, @untried.end)
    :pairs => fitting(
      layers.facts(),
      @query(),
      layers.fact_bounds.first_of(at),
      layers.fact_bounds.first_of(@untried.end),
    )
    :entries => fitting(image.by_object.facts(layers), @query(), at, @untried.end)
  }
}

spec fn Between.is_valid(self, image: Image) -> Bool {
  layers = image.layers
  (first, end) = match @tries {
    :facts => (first_fact(layers, @subject), first_fact(layers, @subject + 1))
    :pairs => (@pairs.start, @pairs.end)
    :entries =>
      (image.by_object.bounds.first_of(@object), image.by_object.bounds.first_of(@object + 1))
  }

  image.by_object.is_sound(layers)
    and @subject < layers.pair_bounds.list_count
    and @pairs.start == layers.pair_bounds.first_of(@subject)
    and @pairs.end == layers.pair_bounds.first_of(@subject + 1)
    and first <= @untried.start
    and @untried.end == end
    and (@tries is :facts or @untried.start <= end and @object < image.by_object.bounds.list_count)
}

spec fn Between.is_fact_of(self, image: Image, pair: Int, fact: Triple) -> Bool {
  0 <= pair < image.layers.relations.size
    and fact.subject == @subject
    and fact.relation == image.layers.relations.item(pair)
    and fact.object == @object
}

// Whether `found` is the pair of the first of some facts, and `after` has the others.
spec fn Between.takes(self, image: Image, before: [Triple], found: Int?, after: [Triple]) -> Bool {
  if found is some(pair) {
    before.size > 0 and @is_fact_of(image, pair, before[0]) and after == before[1..]
  } else {
    after == before
  }
}

proof fn Between.tries_fact(self, image: Image, at: Int) {
  require @is_valid(image), @tries is :facts, @untried.start <= at < @untried.end

  layers = image.layers
  found = if layers.objects.item(at) == @object {
    some(layers.fact_bounds.list_at(at))
  } else {
    none
  }

  claim @takes(image, @rest_from(image, at), found, @rest_from(image, at + 1))

  layers.fact_is(at)
  fitting_steps(layers.facts(), @query(), at, @untried.end)
}

proof fn Between.tries_pair(self, image: Image, at: Int, fact: Int?) {
  require @is_valid(image), @tries is :pairs, @untried.start <= at < @untried.end

  layers = image.layers

  require if fact is some(i) {
    0 <= i < layers.objects.size
      and layers.fact_bounds.list_at(i) == at
      and layers.objects.item(i) == @object
  } else {
    not layers.has_fact(at, @object)
  }

  found = if fact is not none { some(at) } else { none }
  claim @takes(image, @rest_from(image, at), found, @rest_from(image, at + 1))

  facts = layers.facts()
  start = layers.fact_bounds.first_of(at)
  end = layers.fact_bounds.first_of(at + 1)
  last = layers.fact_bounds.first_of(@untried.end)
  pair_has_object_once(layers, at, @object, fact)
  fitting_splits(facts, @query(), start, end, last)
  if fact is some(i) {
    layers.fact_is(i)
    fitting_narrows(facts, @query(), start, end, i, i + 1)
    all_fit(facts, @query(), i, i + 1)
  } else {
    none_fit(facts, @query(), start, end)
  }
}

proof fn Between.tries_entry(self, image: Image, at: Int) {
  require @is_valid(image), @tries is :entries, @untried.start <= at < @untried.end

  pair = image.by_object.pairs.item(at)
  found = if @pairs.start <= pair < @pairs.end { some(pair) } else { none }
  claim @takes(image, @rest_from(image, at), found, @rest_from(image, at + 1))

  image.by_object.entry_is(image.layers, at)
  fitting_steps(image.by_object.facts(image.layers), @query(), at, @untried.end)
}

spec fn Tries.rank_of(self, image: Image, at: Int) -> (Int, Int) {
  pair = if self is :entries { image.by_object.pairs.item(at) } else { at }
  (image.layers.relations.item(pair), pair)
}

// All of the subject's pairs, or all of the object's entries.
spec fn Between.whole(self, image: Image, list: Tries) -> Span {
  lists = image.by_object.bounds
  if list is :entries {
    Span { start: lists.first_of(@object), end: lists.first_of(@object + 1) }
  } else {
    @pairs
  }
}

proof fn Between.ranks_rise(self, image: Image, list: Tries, i: Int, j: Int) {
  require @is_valid(image), @whole(image, list).start <= i <= j < @whole(image, list).end
  claim list.rank_of(image, i) <= list.rank_of(image, j)

  (layers, index) = (image.layers, image.by_object)
  if i < j and list is :entries {
    index.entry_is(layers, i)
    index.entry_is(layers, j)
    index.entries_rise(layers, i, j)
    if index.pairs.item(j) < index.pairs.item(i) {
      layers.pairs_rise(index.pairs.item(j), index.pairs.item(i))
    }
  } else if i < j {
    layers.pairs_rise(i, j)
  }
}

// `at` and `landing` are what a leap's two searches found.
proof fn Between.leaps_over_no_match(self, image: Image, at: Int, landing: Int) {
  other = if @tries is :pairs { Tries.entries } else { Tries.pairs }
  others = @whole(image, other)

  require @is_valid(image), @tries is not :facts
  require others.start <= at <= others.end, @untried.start <= landing <= @untried.end
  require at == others.start or other.rank_of(image, at - 1) < @tries.rank_of(image, @untried.start)
  require at == others.end
    or landing == @untried.start
    or @tries.rank_of(image, landing - 1) < other.rank_of(image, at)

  claim @rest_from(image, landing) == @rest(image)

  prove every i in @untried.start..landing {
    every j in others.start..others.end { @tries.rank_of(image, i) != other.rank_of(image, j) }
  } by {
    if j < at {
      @ranks_rise(image, other, j, at - 1)
      @ranks_rise(image, @tries, @untried.start, i)
    } else {
      @ranks_rise(image, @tries, i, landing - 1)
      @ranks_rise(image, other, at, j)
    }
  }

  if @tries is :pairs { @skips_pairs(image, landing) } else { @skips_entries(image, landing) }
}

// A pair that's none of the object's entries doesn't have the object.
proof fn Between.skips_pairs(self, image: Image, landing: Int) {
  (layers, index) = (image.layers, image.by_object)
  entries = @whole(image, :entries)

  require @is_valid(image), @tries is :pairs, @untried.start <= landing <= @untried.end
  require every pair in @untried.start..landing {
    every entry in entries.start..entries.end { index.pairs.item(entry) != pair }
  }

  claim @rest_from(image, landing) == @rest(image)

  start = layers.fact_bounds.first_of(@untried.start)
  middle = layers.fact_bounds.first_of(landing)
  end = layers.fact_bounds.first_of(@untried.end)
  prove every i in start..middle { not @query().fits(layers.facts()[i]) } by {
    layers.fact_is(i)
    index.fact_has_entry(layers, i)

    // The fact's pair is skipped, so the entry that it has is some other object's.
    pair = layers.fact_bounds.list_at(i)
    prove @untried.start <= pair < landing
    prove every entry in 0..index.pairs.size {
      index.pairs.item(entry) != pair or index.bounds.list_at(entry) != @object
    }
  }

  fitting_narrows(layers.facts(), @query(), start, end, middle, end)
}

// An entry that's none of the subject's pairs doesn't have the subject.
proof fn Between.skips_entries(self, image: Image, landing: Int) {
  (layers, index) = (image.layers, image.by_object)

  require @is_valid(image), @tries is :entries, @untried.start <= landing <= @untried.end
  require every entry in @untried.start..landing {
    every pair in @pairs.start..@pairs.end {
      Tries.entries.rank_of(image, entry) != Tries.pairs.rank_of(image, pair)
    }
  }

  claim @rest_from(image, landing) == @rest(image)

  entries = index.facts(layers)
  prove every i in @untried.start..landing { not @query().fits(entries[i]) } by {
    index.entry_is(layers, i)
  }

  fitting_narrows(entries, @query(), @untried.start, @untried.end, landing, @untried.end)
}

proof fn fitting_is_sorted(facts: [Triple], query: Query, start: Int) {
  require 0 <= start <= facts.size
  require every j in 0..facts.size {
    every i in 0..j {
      not query.fits(facts[i]) or not query.fits(facts[j]) or facts[i].is_before(facts[j])
    }
  }

  decreases facts.size - start

  found = fitting(facts, query, start, facts.size)
  claim every i in 1..found.size { found[i - 1].is_before(found[i]) }
  claim found.size == 0
    or any i in start..facts.size { facts[i] == found[0] and query.fits(facts[i]) }

  if start < facts.size { fitting_is_sorted(facts, query, start + 1) }
}

// Between a subject and an object, the reverse index has the facts in the layers' order.
proof fn entries_give_same_order(image: Image, query: Query) {
  require image.by_object.is_sound(image.layers),
    query.subject is not none,
    query.object is not none

  facts = image.layers.facts()
  entries = image.by_object.facts(image.layers)
  claim fitting(entries, query, 0, entries.size) == fitting(facts, query, 0, facts.size)

  prove every j in 0..facts.size {
    every i in 0..j { facts[i].is_before(facts[j]) }
  } by {
    image.layers.facts_rise(i, j)
  }

  prove every j in 0..entries.size {
    every i in 0..j {
      not query.fits(entries[i]) or not query.fits(entries[j]) or entries[i].is_before(entries[j])
    }
  } by {
    image.by_object.entries_rise(image.layers, i, j)
  }

  fitting_is_sorted(facts, query, 0)
  fitting_is_sorted(entries, query, 0)
  image.by_object.has_each_fact_once(image.layers)
  permutation_filter(entries, facts, fact => query.fits(fact))
  sorted_orders_agree(
    fitting(entries, query, 0, entries.size),
    fitting(facts, query, 0, facts.size),
  )
}

proof fn sorted_orders_agree(a: [Triple], b: [Triple]) {
  require is_permutation(a, b)
  require every i in 1..a.size { a[i - 1].is_before(a[i]) }
  require every i in 1..b.size { b[i - 1].is_before(b[i]) }
  claim a == b

  permutation_sorted(a, b, (x, y) => x.is_before(y))
}

// Whichever it tries, a new scan has all the answers.
proof fn Between.has_all_answers(self, image: Image) {
  require image.has_sound_facts(), @is_valid(image)

  layers = image.layers

  require @untried.start == match @tries {
    :facts => first_fact(layers, @subject)
    :pairs => @pairs.start
    :entries => image.by_object.bounds.first_of(@object)
  }

  claim @rest(image) == answers(image, @query())

  subject_is_a_run(layers, @subject)
  if @tries is :entries {
    entries = image.by_object.facts(layers)
    object_is_a_run(image, @object)
    fitting_narrows(entries, @query(), 0, entries.size, @untried.start, @untried.end)
    entries_give_same_order(image, @query())
    answers_are_within(image, @query(), 0, layers.objects.size)
  } else {
    answers_are_within(
      image,
      @query(),
      first_fact(layers, @subject),
      first_fact(layers, @subject + 1),
    )
  }
}

proof fn shifting_in_a_bit(found: u64, bit: u64) {
  require found < 1 << 62, bit <= 1

  shifted = (found <<% 1) | bit
  claim shifted == 2 * found + bit by bits
  claim shifted.count_ones() == found.count_ones() + bit by bits
  claim shifted == 0
    or shifted.trailing_zeros() == if bit == 1 { 0 } else { found.trailing_zeros() + 1 } by bits
}
