// Answers a pattern whose names have been turned into numbers.
//
// A search begins by counting its matches, which takes a few lookups unless it's for the relations
// between a subject and an object. It then lists exactly that many, so no walk tests for its end.

import ./image { Image }
import ./layers { Place, Triple }
import ./naming { Query }
import ./relation_index { PairReader }
import ./span { Span }
import ./triples { Triples }

pub type Search { pub readonly remaining: Size, walk: Walk }

type Walk = forward(Place) | backward(Backward) | along_relation(AlongRelation) | between(Between)

// Reads consecutive entries of the reverse index.
data Backward { relation: u32?, object: u32, entry: Int }

// Reads the facts of each of a relation's pairs. `fact` is none between one pair and the next.
data AlongRelation { relation: u32, pairs: PairReader, subject: u32, fact: Int? }

// Finds the relations from a subject to an object. It tries the subject's facts if it has few, and
// otherwise the subject's pairs or the object's entries, whichever are fewer.
data Between { subject: u32, object: u32, pairs: Span, tries: Tries, untried: Span }
type Tries = facts | pairs | entries

const few_facts = 48

// How far ahead the objects are fetched on a walk along a relation.
const facts_ahead = 1024

pub fn empty() -> Search {
  Search { remaining: 0, walk: :forward(Place { subject: 0, pair: 0, fact: 0 }) }
}

// No query, as for a name that the store doesn't have, matches nothing.
pub simd fn start(image: Image, wanted: Query?) -> Search {
  query = wanted else return empty()
  match (query.subject, query.relation, query.object) {
    (none, none, none) => forward(Place { subject: 0, pair: 0, fact: 0 }, image.layers.objects.size)
    (some(subject), none, none) => of_subject(image, subject)
    (some(subject), some(relation), object) =>
      of_pair(image, subject, relation, object) else empty()
    (some(subject), none, some(object)) => between(image, subject, object)
    (none, some(relation), none) => along_relation(image, relation)
    (none, none, some(object)) => backward(none, object, image.by_object.entries(object))
    (none, some(relation), some(object)) => {
      backward(relation, object, image.by_object.entries_with(image.layers, relation, object))
    }
  }
}

// Starts a search and fills `out` from it, leaving any matches that don't fit in `rest`, which has
// to be empty. It's quicker than `start` for the queries that joins usually make.
pub inline fn start_filling(image: Image, query: Query, edit out: Triples, edit rest: Search) {
  if (query.subject, query.relation) is (some(subject), some(relation)) {
    pair = image.layers.find_pair(subject, relation) else return
    facts = image.layers.fact_bounds.span(pair)
    if facts.size() == 1 and out.room() > 0 {
      object = u32(image.layers.objects.at(facts.start))
      if (query.object else object) == object { out.push(Triple { subject, relation, object }) }
      return
    }
  }

  rest = start(image, query)
  if rest.remaining > 0 { rest.fill(image, edit out) }
}

// Starts to fetch what a search will read first.
pub inline fn prefetch(image: Image, query: Query) {
  if query.subject is some(subject) {
    image.layers.prefetch_subjects(Span { start: subject, end: subject + 1 }, true)
  } else if query.object is some(object) {
    image.by_object.prefetch(Span { start: object, end: object + 1 }, true)
  }
}

// Starts to fetch what a search will read next. Call it a while after `prefetch`.
pub inline fn prefetch_more(image: Image, query: Query) {
  if (query.subject, query.object) is (none, some(object)) {
    image.by_object.prefetch_relations(image.layers, object)
  }
}

inline fn forward(place: Place, end: Int) -> Search {
  Search { remaining: end - place.fact, walk: :forward(place) }
}

inline fn backward(relation: u32?, object: u32, entries: Span) -> Search {
  Search {
    remaining: entries.size(),
    walk: :backward(Backward { relation, object, entry: entries.start }),
  }
}

inline fn of_subject(image: Image, subject: Int) -> Search {
  pairs = image.layers.pair_bounds.span(subject)
  place = Place { subject, pair: pairs.start, fact: image.layers.fact_bounds.start_of(pairs.start) }
  forward(place, image.layers.fact_bounds.start_of(pairs.end))
}

inline fn of_pair(image: Image, subject: Int, relation: Int, object: u32?) -> Search? {
  pair = try image.layers.find_pair(subject, relation)
  if object is some(number) {
    fact = try image.layers.find_fact(pair, number)
    return forward(Place { subject, pair, fact }, fact + 1)
  }

  facts = image.layers.fact_bounds.span(pair)
  forward(Place { subject, pair, fact: facts.start }, facts.end)
}

inline fn along_relation(image: Image, relation: u32) -> Search {
  Search {
    remaining: image.by_relation.fact_count(relation),
    walk: :along_relation(AlongRelation {
      relation,
      pairs: image.by_relation.reader(relation),
      subject: 0,
      fact: none,
    }),
  }
}

inline fn between(image: Image, subject: u32, object: u32) -> Search {
  pairs = image.layers.pair_bounds.span(subject)
  var walk = Between {
    subject,
    object,
    pairs,
    tries: :facts,
    untried: image.layers.facts_of(pairs),
  }

  var remaining: Size = 0
  if walk.untried.size() <= few_facts {
    image.layers.fact_bounds.prefetch_item(walk.untried.start)
    var found = u64(0)
    for fact in reverse walk.untried.start..walk.untried.end {
      found = (found <<% 1) | u64(Int(image.layers.objects.at(fact) == object))
    }

    remaining = found.count_ones()
    walk.untried.start += found.trailing_zeros()
  } else {
    entries = image.by_object.entries(object)
    (walk.tries, walk.untried) = if entries.size() < pairs.size() {
      (Tries.entries, entries)
    } else {
      (Tries.pairs, pairs)
    }

    var counter = copy walk
    while counter.next_pair(image) is not none { remaining += 1 }
  }

  Search { remaining, walk: :between(walk) }
}

// Moves as many of the remaining matches to `out` as it has room for.
pub simd fn Search.fill(edit self, image: Image, edit out: Triples) {
  count = min(@remaining, out.room())
  if count == 0 { return }
  @remaining -= count
  edit found = out.grow_by(count)
  match edit @walk {
    :forward(place) => {
      var here = copy place
      for edit triple in found { triple = image.layers.step(edit here) }
      place = here
    }
    :backward(walk) => walk.fill(image, edit found)
    :along_relation(walk) => walk.fill(image, edit found)
    :between(walk) => {
      for edit triple in found { triple = walk.step(image) }
    }
  }
}

simd fn Backward.fill(edit self, image: Image, edit found: [Triple]) {
  Image { layers: stored, by_object: index, .. } = image
  start = @entry
  @entry += found.size

  for i, edit triple in found {
    triple.subject = u32(stored.pair_bounds.list_of(index.pairs.at(start + i)))
    triple.object = @object
  }

  // The entries are sorted by relation, so if the first and the last agree, they all do.
  first = @relation else u32(index.relation(stored, start))
  last = @relation else u32(index.relation(stored, @entry - 1))
  if first == last {
    for edit triple in found { triple.relation = first }
  } else {
    for i, edit triple in found { triple.relation = u32(index.relation(stored, start + i)) }
  }

  if @relation is none and @entry + found.size <= index.pairs.size {
    stored.relations.prefetch(index.pairs.at(@entry))
    stored.relations.prefetch(index.pairs.at(@entry + found.size - 1))
  }
}

simd fn AlongRelation.fill(edit self, image: Image, edit found: [Triple]) {
  Image { layers: stored, by_relation: index, .. } = image

  // A rare relation's pairs are far apart, so each would miss the cache.
  if index.fact_count(@relation) < stored.objects.size / 32 {
    var scout = copy @pairs
    for _ in 0..found.size {
      if scout.is_at_end() { break }
      stored.prefetch_pair(index.next_pair(edit scout))
    }
  }

  var pairs = copy @pairs, subject = @subject, fact = @fact else 0, is_pair_over = @fact is none
  for edit triple in found {
    if is_pair_over {
      pair = index.next_pair(edit pairs)
      subject = u32(stored.pair_bounds.list_of(pair))
      fact = stored.fact_bounds.start_of(pair)
    }

    triple = Triple { subject, relation: @relation, object: u32(fact) }
    stored.objects.prefetch(fact + facts_ahead)
    is_pair_over = stored.fact_bounds.end_bit(fact) == 1
    fact += 1
  }

  // Until here, each object is only its position.
  for edit triple in found { triple.object = u32(stored.objects.at(triple.object)) }
  (@pairs, @subject) = (pairs, subject)
  @fact = if is_pair_over { none } else { fact }
}

inline fn Between.step(edit self, image: Image) -> Triple {
  pair = @next_pair(image) else panic("a search finds the matches that it counted")
  Triple { subject: @subject, relation: u32(image.layers.relations.at(pair)), object: @object }
}

simd fn Between.next_pair(edit self, image: Image) -> Int? {
  while @untried.start < @untried.end {
    at = @untried.start
    @untried.start += 1
    match @tries {
      :facts => if image.layers.objects.at(at) == @object {
        return image.layers.fact_bounds.list_of(at)
      }
      :pairs => if image.layers.find_fact(at, @object) is not none { return at }
      :entries => {
        pair = image.by_object.pairs.at(at)
        if @pairs.start <= pair < @pairs.end { return pair }
      }
    }
  }

  none
}
