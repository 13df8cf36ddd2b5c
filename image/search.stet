// Answers a pattern whose names have been turned into numbers.
//
// A search begins by counting its matches, which takes a few lookups unless it's for the relations
// between a subject and an object. It then lists exactly that many, so no scan tests for its end.

part scans/forward, scans/backward, scans/along_relation, scans/between
part proofs/search, proofs/scans/forward, proofs/scans/backward
part proofs/scans/along_relation, proofs/scans/between

import ./image { Image }
import ./layers { Layers, Place, Triple }
import ./naming { Query }
import ./relation_index { PairReader }
import ./span { Span }
import ./triples { Triples }

pub type Search { pub readonly remaining: Size, scan: Scan }

// How a search reads its matches from the image. Each kind has a file in scans/.
type Scan = forward(Place) | backward(Backward) | along_relation(AlongRelation) | between(Between)

// Every fact, in the order of the reverse index or of the layers.
pub spec fn in_order(image: Image, is_backward: Bool) -> [Triple] {
  if is_backward { image.by_object.facts(image.layers) } else { image.layers.facts() }
}

// What a search has to list: the facts that fit.
pub spec fn answers(image: Image, wanted: Query?) -> [Triple] {
  opaque

  claim wanted is not none or result.size == 0

  query = wanted else return []
  in_order(image, query.is_backward()).filter(fact => query.fits(fact))
}

// The facts that a valid search has yet to list.
pub spec fn Search.rest(self, image: Image) -> [Triple] {
  opaque

  match @scan {
    :forward(place) => run(in_order(image, false), place.fact, @remaining)
    :backward(scan) => run(in_order(image, true), scan.entry, @remaining)
    :along_relation(scan) => scan.rest(image)
    :between(scan) => scan.rest(image)
  }
}

spec fn run(facts: [Triple], start: Int, size: Int) -> [Triple] {
  if 0 <= start <= start + size <= facts.size { facts[start..start + size] } else { [] }
}

pub spec fn Search.is_valid(self, image: Image) -> Bool {
  opaque

  claim if result { image.has_sound_facts() and @rest(image).size == @remaining }

  image.has_sound_facts() and @rest(image).size == @remaining and match @scan {
    :forward(place) => image.layers.is_place(place)
    :backward(scan) => scan.is_valid(image, @remaining)
    :along_relation(scan) => scan.is_valid(image)
    :between(scan) => scan.is_valid(image)
  }
}

// Whether a search of a sound image will list just the answers to a query.
pub spec fn Search.is_for(self, image: Image, query: Query?) -> Bool {
  not image.has_sound_facts() or @is_valid(image) and @rest(image) == answers(image, query)
}

pub fn empty() -> Search {
  claim result.remaining == 0
  claim every image: Image { result.is_for(image, none) }

  Search { remaining: 0, scan: :forward(Place { subject: 0, pair: 0, fact: 0 }) }
}

// No query, as for a name that the store doesn't have, matches nothing.
pub simd fn start(image: Image, wanted: Query?) -> Search {
  claim result.is_for(image, wanted)

  query = wanted else return empty()
  match (query.subject, query.relation, query.object) {
    (none, none, none) => of_everything(image)
    (some(subject), none, none) => of_subject(image, subject)
    (some(subject), some(relation), object) => of_pair(image, subject, relation, object)
    (some(subject), none, some(object)) => between(image, subject, object)
    (none, some(relation), none) => along_relation(image, relation)
    (none, relation, some(object)) => backward(image, relation, object)
  }
}

// Starts a search and fills `out` from it, leaving any matches that don't fit in `rest`, which has
// to be empty. It's quicker than `start` for the queries that joins usually make.
pub inline fn start_filling(image: Image, query: Query, edit out: Triples, edit rest: Search) {
  claim out.size >= old out.size and out.list()[..old out.size] == (old out).list()
  claim if (old rest).is_valid(image) and old rest.remaining == 0 {
    rest.is_valid(image)
      and out.list() + rest.rest(image) == (old out).list() + answers(image, query)
  }

  if (query.subject, query.relation) is (some(subject), some(relation)) {
    pair = image.layers.find_pair(subject, relation) else {
      proof if image.has_sound_facts() { no_pair_no_answers(image, query) }
      return
    }

    facts = image.layers.fact_bounds.span(pair)
    if facts.size() == 1 and out.room() > 0 {
      object = u32(image.layers.objects.at(facts.start))
      proof if image.has_sound_facts() {
        pair_is_a_run(image.layers, subject, relation, pair)
        image.layers.fact_is(facts.start)
        answers_are_a_run(
          image,
          query,
          facts.start,
          facts.start + Int((query.object else object) == object),
        )
      }

      if (query.object else object) == object { out.push(Triple { subject, relation, object }) }
      return
    }
  }

  rest = start(image, query)
  if rest.remaining > 0 { rest.fill(image, edit out) }
}

// Starts to fetch what a search will read first.
pub inline fn prefetch(image: Image, query: Query) {
  claim never panics

  if query.subject is some(subject) {
    image.layers.prefetch_subjects(Span { start: subject, end: subject + 1 }, true)
  } else if query.object is some(object) {
    image.by_object.prefetch(Span { start: object, end: object + 1 }, true)
  }
}

// Starts to fetch what a search will read next. Call it a while after `prefetch`.
pub inline fn prefetch_more(image: Image, query: Query) {
  if (query.subject, query.object) is (none, some(object)) {
    image.by_object.prefetch_relations(image.layers, object)
  }
}

// Moves as many of the remaining matches to `out` as it has room for.
pub simd fn Search.fill(edit self, image: Image, edit out: Triples) {
  // It hands over as many facts as it takes off its count.
  spec moved = min(old @remaining, (old out).room())
  claim @remaining == old @remaining - moved and out.size == old out.size + moved
  claim out.list()[..old out.size] == (old out).list()

  // They're its next ones, and it has just the others left.
  claim if (old self).is_valid(image) {
    @is_valid(image) and out.list() + @rest(image) == (old out).list() + (old self).rest(image)
  }

  count = min(@remaining, out.room())
  if count == 0 { return }
  @fill_all(image, edit out.grow_by(count))
}

// Returns the next match, which there has to be.
pub simd fn Search.pop(edit self, image: Image) -> Triple {
  require @remaining > 0
  claim @remaining == old @remaining - 1
  claim if (old self).is_valid(image) {
    @is_valid(image) and [result] + @rest(image) == (old self).rest(image)
  }

  var found = [triples.zero]
  @fill_all(image, edit found)
  found[0]
}

inline fn Search.fill_all(edit self, image: Image, edit found: [Triple]) {
  proved require 0 < found.size <= @remaining
  claim @remaining == old @remaining - found.size
  claim if (old self).is_valid(image) {
    @is_valid(image) and found + @rest(image) == (old self).rest(image)
  }

  proof unfold @is_valid(image)
  @remaining -= found.size
  match edit @scan {
    :forward(place) => fill_forward(image.layers, edit place, edit found)
    :backward(scan) => scan.fill(image, edit found)
    :along_relation(scan) => scan.fill(image, edit found)
    :between(scan) => scan.fill(image, edit found)
  }
}
