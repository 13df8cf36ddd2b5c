// Answers a pattern whose names have been turned into numbers.
//
// A search begins by counting its matches, which takes a few lookups unless it's for the relations
// between a subject and an object. It then lists exactly that many, so no scan tests for its end.

part proofs/search

import ./image { Image }
import ./layers { Layers, Place, Triple }
import ./naming { Query }
import ./relation_index { PairReader }
import ./span { Span }
import ./triples { Triples }

pub type Search { pub readonly remaining: Size, scan: Scan }

// How a search reads its matches from the image.
type Scan = forward(Place) | backward(Backward) | along_relation(AlongRelation) | between(Between)

// Reads consecutive entries of the reverse index.
data Backward { relation: u32?, object: u32, entry: Int }

// Reads the facts of each of a relation's pairs. `subject` and `fact` mean nothing between one pair
// and the next.
data AlongRelation {
  relation: u32,
  pairs: PairReader,
  pairs_passed: ProofOnly<Int>,
  is_pair_over: Bool,
  subject: u32,
  fact: Int,
}

// Finds the relations from a subject to an object. It tries the subject's facts if it has few, and
// otherwise the subject's pairs or the object's entries, whichever are fewer. Those two lists are
// in the same order, so it can leap over a stretch of one that the other has nothing in.
data Between { subject: u32, object: u32, pairs: Span, tries: Tries, untried: Span }
type Tries = facts | pairs | entries

const few_facts = 48

// A leap takes about as long as this many tries, so a scan waits for that many misses first. After
// a leap that saved fewer, it waits four times as long, up to a limit.
const leap_cost = 64
const longest_wait = 1024

// How far ahead the objects are fetched on a scan along a relation.
const facts_ahead = 1024

// Every fact, in the order of the reverse index or of the layers.
pub spec fn in_order(image: Image, is_backward: Bool) -> [Triple] {
  if is_backward { image.by_object.facts(image.layers) } else { image.layers.facts() }
}

// What a search has to list: the facts that fit.
pub spec fn answers(image: Image, wanted: Query?) -> [Triple] {
  opaque

  claim wanted is not none or result.size == 0

  query = wanted else return []
  in_order(image, query.is_backward()).filter(fact => query.fits(fact))
}

// The facts that a valid search has yet to list.
pub spec fn Search.rest(self, image: Image) -> [Triple] {
  opaque

  match @scan {
    :forward(place) => run(in_order(image, false), place.fact, @remaining)
    :backward(scan) => run(in_order(image, true), scan.entry, @remaining)
    :along_relation(scan) => scan.rest(image)
    :between(scan) => scan.rest(image)
  }
}

spec fn run(facts: [Triple], start: Int, size: Int) -> [Triple] {
  if 0 <= start <= start + size <= facts.size { facts[start..start + size] } else { [] }
}

pub spec fn Search.is_valid(self, image: Image) -> Bool {
  opaque

  claim if result { image.has_sound_facts() and @rest(image).size == @remaining }

  image.has_sound_facts() and @rest(image).size == @remaining and match @scan {
    :forward(place) => image.layers.is_place(place)
    :backward(scan) => scan.is_valid(image, @remaining)
    :along_relation(scan) => scan.is_valid(image)
    :between(scan) => scan.is_valid(image)
  }
}

// Whether a search of a sound image will list just the answers to a query.
pub spec fn Search.is_for(self, image: Image, query: Query?) -> Bool {
  not image.has_sound_facts() or @is_valid(image) and @rest(image) == answers(image, query)
}

pub fn empty() -> Search {
  claim result.remaining == 0
  claim every image: Image { result.is_for(image, none) }

  Search { remaining: 0, scan: :forward(Place { subject: 0, pair: 0, fact: 0 }) }
}

// No query, as for a name that the store doesn't have, matches nothing.
pub simd fn start(image: Image, wanted: Query?) -> Search {
  claim result.is_for(image, wanted)

  query = wanted else return empty()
  match (query.subject, query.relation, query.object) {
    (none, none, none) => of_everything(image)
    (some(subject), none, none) => of_subject(image, subject)
    (some(subject), some(relation), object) => of_pair(image, subject, relation, object)
    (some(subject), none, some(object)) => between(image, subject, object)
    (none, some(relation), none) => along_relation(image, relation)
    (none, relation, some(object)) => backward(image, relation, object)
  }
}

// Starts a search and fills `out` from it, leaving any matches that don't fit in `rest`, which has
// to be empty. It's quicker than `start` for the queries that joins usually make.
pub inline fn start_filling(image: Image, query: Query, edit out: Triples, edit rest: Search) {
  claim out.size >= old out.size and out.list()[..old out.size] == (old out).list()
  claim if (old rest).is_valid(image) and old rest.remaining == 0 {
    rest.is_valid(image)
      and out.list() + rest.rest(image) == (old out).list() + answers(image, query)
  }

  if (query.subject, query.relation) is (some(subject), some(relation)) {
    pair = image.layers.find_pair(subject, relation) else {
      proof if image.has_sound_facts() { no_pair_no_answers(image, query) }
      return
    }

    facts = image.layers.fact_bounds.span(pair)
    if facts.size() == 1 and out.room() > 0 {
      object = u32(image.layers.objects.at(facts.start))
      proof if image.has_sound_facts() {
        pair_is_a_run(image.layers, subject, relation, pair)
        image.layers.fact_is(facts.start)
        answers_are_a_run(
          image,
          query,
          facts.start,
          facts.start + Int((query.object else object) == object),
        )
      }

      if (query.object else object) == object { out.push(Triple { subject, relation, object }) }
      return
    }
  }

  rest = start(image, query)
  if rest.remaining > 0 { rest.fill(image, edit out) }
}

// Starts to fetch what a search will read first.
pub inline fn prefetch(image: Image, query: Query) {
  claim never panics

  if query.subject is some(subject) {
    image.layers.prefetch_subjects(Span { start: subject, end: subject + 1 }, true)
  } else if query.object is some(object) {
    image.by_object.prefetch(Span { start: object, end: object + 1 }, true)
  }
}

// Starts to fetch what a search will read next. Call it a while after `prefetch`.
pub inline fn prefetch_more(image: Image, query: Query) {
  if (query.subject, query.object) is (none, some(object)) {
    image.by_object.prefetch_relations(image.layers, object)
  }
}

// Lists the facts from a place up to `end`.
inline fn forward(place: Place, end: Int) -> Search {
  claim every image: Image {
    if image.has_sound_facts()
        and image.layers.is_place(place)
        and 0 <= place.fact
        and end <= image.layers.objects.size {
      place.fact <= end
        and result.is_valid(image)
        and result.rest(image) == image.layers.facts()[place.fact..end]
    }
  }

  Search { remaining: end - place.fact, scan: :forward(place) }
}

inline fn backward(image: Image, relation: u32?, object: u32) -> Search {
  spec query = Query { subject: none, relation, object }
  claim result.is_for(image, query)

  entries = if relation is some(given) {
    image.by_object.entries_with(image.layers, given, object)
  } else {
    image.by_object.entries(object)
  }

  proof if image.has_sound_facts() {
    object_is_a_run(image, object)
    answers_are_a_run(image, query, entries.start, entries.end)
  }

  Search {
    remaining: entries.size(),
    scan: :backward(Backward { relation, object, entry: entries.start }),
  }
}

inline fn of_everything(image: Image) -> Search {
  spec query = Query { subject: none, relation: none, object: none }
  claim result.is_for(image, query)

  proof answers_are_a_run(image, query, 0, image.layers.objects.size)
  forward(Place { subject: 0, pair: 0, fact: 0 }, image.layers.objects.size)
}

inline fn of_subject(image: Image, subject: u32) -> Search {
  spec query = Query { subject, relation: none, object: none }
  claim result.is_for(image, query)

  pairs = image.layers.pair_bounds.span(subject)
  facts = image.layers.facts_of(pairs)
  proof if image.has_sound_facts() {
    subject_is_a_run(image.layers, subject)
    answers_are_a_run(image, query, facts.start, facts.end)
  }

  forward(Place { subject, pair: pairs.start, fact: facts.start }, facts.end)
}

inline fn of_pair(image: Image, subject: u32, relation: u32, object: u32?) -> Search {
  spec query = Query { subject, relation, object }
  spec is_sound = image.has_sound_facts()
  claim result.is_for(image, query)

  pair = image.layers.find_pair(subject, relation) else {
    proof if is_sound { no_pair_no_answers(image, query) }
    return empty()
  }

  proof if is_sound { pair_is_a_run(image.layers, subject, relation, pair) }
  if object is some(number) {
    found = image.layers.find_fact(pair, number)
    proof if is_sound {
      pair_has_object_once(image.layers, pair, number, found)
      if found is some(i) {
        answers_are_a_run(image, query, i, i + 1)
      } else {
        answers_are_a_run(image, query, 0, 0)
      }
    }

    fact = found else return empty()
    return forward(Place { subject, pair, fact }, fact + 1)
  }

  facts = image.layers.fact_bounds.span(pair)
  proof if is_sound { answers_are_a_run(image, query, facts.start, facts.end) }
  forward(Place { subject, pair, fact: facts.start }, facts.end)
}

inline fn along_relation(image: Image, relation: u32) -> Search {
  spec query = Query { subject: none, relation, object: none }
  claim result.is_for(image, query)

  proof {
    facts = image.layers.facts()
    answers_are_within(image, query, 0, facts.size)
    unfold answers(image, query)
    count_same(facts, fact => query.fits(fact), fact => fact.relation == Int(relation))
  }

  Search {
    remaining: image.by_relation.fact_count(relation),
    scan: :along_relation(AlongRelation {
      relation,
      pairs: image.by_relation.reader(relation),
      pairs_passed: proof_only(0),
      is_pair_over: true,
      subject: 0,
      fact: 0,
    }),
  }
}

inline fn between(image: Image, subject: u32, object: u32) -> Search {
  claim result.is_for(image, Query { subject, relation: none, object })

  pairs = image.layers.pair_bounds.span(subject)
  var scan = Between {
    subject,
    object,
    pairs,
    tries: :facts,
    untried: image.layers.facts_of(pairs),
  }

  is_few = scan.untried.size() <= few_facts
  if not is_few {
    entries = image.by_object.entries(object)
    (scan.tries, scan.untried) = if entries.size() < pairs.size() {
      (Tries.entries, entries)
    } else {
      (Tries.pairs, pairs)
    }
  }

  proof if image.has_sound_facts() { scan.has_all_answers(image) }
  remaining = if is_few { scan.count_few(image) } else { scan.count(image) }
  Search { remaining, scan: :between(scan) }
}

// Counts the matches among a few facts without branching on them, and moves on to the first.
inline fn Between.count_few(edit self, image: Image) -> Size {
  proved require @tries is :facts, @untried.size() <= few_facts
  spec was_valid = (old self).is_valid(image)
  claim if was_valid {
    @is_valid(image) and @rest(image) == (old self).rest(image) and result == @rest(image).size
  }

  image.layers.fact_bounds.prefetch_item(@untried.start)
  var found = u64(0)
  for fact in reverse @untried.start..@untried.end {
    invariant found < 1 << max(@untried.end - fact, 0)
    invariant if was_valid { found.count_ones() == @rest_from(image, fact).size }
    invariant if was_valid and found != 0 {
      @rest_from(image, fact + found.trailing_zeros()) == @rest_from(image, fact)
    }

    is_match = image.layers.objects.at(fact) == @object
    proof shifting_in_a_bit(found, u64(Int(is_match)))
    proof if was_valid { @tries_fact(image, fact) }
    found = (found <<% 1) | u64(Int(is_match))
  }

  @untried.start += found.trailing_zeros()
  found.count_ones()
}

inline fn Between.count(self, image: Image) -> Size {
  claim if @is_valid(image) { result == @rest(image).size }

  var counter = copy self, count: Size = 0
  while counter.next_pair(image) is not none {
    decreases max(counter.untried.size(), 0)
    invariant if @is_valid(image) {
      counter.is_valid(image) and count + counter.rest(image).size == @rest(image).size
    }

    count += 1
  }

  count
}

// Moves as many of the remaining matches to `out` as it has room for.
pub simd fn Search.fill(edit self, image: Image, edit out: Triples) {
  // It hands over as many facts as it takes off its count.
  spec moved = min(old @remaining, (old out).room())
  claim @remaining == old @remaining - moved and out.size == old out.size + moved
  claim out.list()[..old out.size] == (old out).list()

  // They're its next ones, and it has just the others left.
  claim if (old self).is_valid(image) {
    @is_valid(image) and out.list() + @rest(image) == (old out).list() + (old self).rest(image)
  }

  count = min(@remaining, out.room())
  if count == 0 { return }
  @fill_all(image, edit out.grow_by(count))
}

// Returns the next match, which there has to be.
pub simd fn Search.pop(edit self, image: Image) -> Triple {
  require @remaining > 0
  claim @remaining == old @remaining - 1
  claim if (old self).is_valid(image) {
    @is_valid(image) and [result] + @rest(image) == (old self).rest(image)
  }

  var found = [triples.zero]
  @fill_all(image, edit found)
  found[0]
}

inline fn Search.fill_all(edit self, image: Image, edit found: [Triple]) {
  proved require 0 < found.size <= @remaining
  claim @remaining == old @remaining - found.size
  claim if (old self).is_valid(image) {
    @is_valid(image) and found + @rest(image) == (old self).rest(image)
  }

  proof unfold @is_valid(image)
  @remaining -= found.size
  match edit @scan {
    :forward(place) => fill_forward(image.layers, edit place, edit found)
    :backward(scan) => scan.fill(image, edit found)
    :along_relation(scan) => scan.fill(image, edit found)
    :between(scan) => scan.fill(image, edit found)
  }
}

inline fn fill_forward(layers: Layers, edit place: Place, edit found: [Triple]) {
  claim place.fact == old place.fact + found.size
  claim if layers.is_place(old place)
      and 0 <= old place.fact
      and place.fact <= layers.objects.size {
    layers.is_place(place) and found == layers.facts()[old place.fact..place.fact]
  }

  var here = copy place
  for i, edit triple in found {
    invariant if layers.is_place(place) {
      layers.is_place(here) and every k in 0..i {
        0 <= place.fact + k < layers.objects.size and found[k] == layers.facts()[place.fact + k]
      }
    }

    triple = layers.step(edit here)
  }

  place = here
}

simd fn Backward.fill(edit self, image: Image, edit found: [Triple]) {
  proved require found.size > 0
  spec is_valid = image.has_sound_facts() and (old self).is_valid(image, found.size)
  spec entries = in_order(image, true)
  claim @entry == old @entry + found.size and @relation == old @relation and @object == old @object
  claim if is_valid { found == entries[old @entry..@entry] }

  Image { layers: stored, by_object: index, .. } = image
  start = @entry
  @entry += found.size
  proof if is_valid { entries_are_facts(image, start, @entry) }

  for i, edit triple in found {
    invariant if is_valid {
      every k in 0..i {
        found[k].subject == entries[start + k].subject and found[k].object == @object
      }
    }

    triple.subject = u32(stored.pair_bounds.list_of(index.pairs.at(start + i)))
    triple.object = @object
  }

  // The entries are sorted by relation, so if the first and the last agree, they all do.
  first = @relation else u32(index.relation(stored, start))
  last = @relation else u32(index.relation(stored, @entry - 1))
  spec placed = found
  if first == last {
    for i, edit triple in found {
      invariant every k in 0..found.size {
        found[k] == if k < i { Triple { ..placed[k], relation: first } } else { placed[k] }
      }

      triple.relation = first
    }
  } else {
    for i, edit triple in found {
      invariant every k in 0..found.size {
        found[k].subject == placed[k].subject
          and found[k].object == placed[k].object
          and (k >= i or found[k].relation == stored.relations.item(index.pairs.item(start + k)))
      }

      triple.relation = u32(index.relation(stored, start + i))
    }
  }

  prove every k in 0..found.size { not is_valid or found[k] == entries[start + k] }
  if @relation is none and @entry + found.size <= index.pairs.size {
    stored.relations.prefetch(index.pairs.at(@entry))
    stored.relations.prefetch(index.pairs.at(@entry + found.size - 1))
  }
}

simd fn AlongRelation.fill(edit self, image: Image, edit found: [Triple]) {
  spec all = (old self).rest(image)
  spec is_valid = (old self).is_valid(image) and found.size <= all.size
  claim if is_valid { @is_valid(image) and found + @rest(image) == all }

  stored = image.layers
  @prefetch(image, found.size)
  var scan = copy self
  for i, edit triple in found {
    invariant if is_valid {
      scan.is_valid(image)
        and scan.rest(image) == all[i..]
        and every k in 0..i { stands_in_for(stored, found[k], all[k]) }
    }

    triple = scan.step(image)
  }

  // Until here, each object is only its position.
  for i, edit triple in found {
    invariant if is_valid {
      every k in 0..found.size {
        if k < i { found[k] == all[k] } else { stands_in_for(stored, found[k], all[k]) }
      }
    }

    triple.object = u32(stored.objects.at(triple.object))
  }

  self = scan
}

// A rare relation's pairs are far apart, so each would miss the cache.
inline fn AlongRelation.prefetch(self, image: Image, count: Size) {
  Image { layers: stored, by_relation: index, .. } = image
  if index.fact_count(@relation) >= stored.objects.size / 32 { return }
  var scout = copy @pairs
  spec var passed = @pairs_passed
  for _ in 0..count {
    // The scout reads the same list, further on.
    invariant if @is_valid(image) { index.reads_from(stored, @relation, scout, passed) }

    proof if @is_valid(image) { index.reader_is_ready(stored, @relation, scout, passed) }
    if scout.is_at_end() { break }
    spec before = scout
    pair = index.next_pair(edit scout)
    proof if @is_valid(image) {
      index.step_finds_next(stored, @relation, before, scout, passed)
    }

    spec passed = pair + 1
    stored.prefetch_pair(pair)
  }
}

// Returns the next fact, with its position in place of its object.
inline fn AlongRelation.step(edit self, image: Image) -> Triple {
  spec all = (old self).rest(image)
  spec is_valid = (old self).is_valid(image) and all.size > 0
  claim if is_valid {
    @is_valid(image) and @rest(image) == all[1..] and stands_in_for(image.layers, result, all[0])
  }

  stored = image.layers
  if @is_pair_over {
    proof if is_valid {
      @skips_to_next_pair(image)
      image.by_relation.reader_is_ready(stored, @relation, @pairs, @pairs_passed)
    }

    pair = image.by_relation.next_pair(edit @pairs)
    proof if is_valid {
      image.by_relation.step_finds_next(stored, @relation, old @pairs, @pairs, @pairs_passed)
      stored.fact_bounds.list_has_item(pair)
    }

    @subject = u32(stored.pair_bounds.list_of(pair))
    @fact = stored.fact_bounds.start_of(pair)
    @pairs_passed = proof_only(pair + 1)
  }

  proof if is_valid {
    stored.fact_is(@fact)
    fitting_steps(stored.facts(), @query(), @fact, stored.objects.size)
    stored.fact_bounds.next_list_follows(@fact)
  }

  triple = Triple { subject: @subject, relation: @relation, object: u32(@fact) }
  stored.objects.prefetch(@fact + facts_ahead)
  @is_pair_over = stored.fact_bounds.end_bit(@fact) == 1
  @fact += 1
  triple
}

inline fn Between.fill(edit self, image: Image, edit found: [Triple]) {
  spec all = (old self).rest(image)
  spec is_valid = (old self).is_valid(image) and found.size <= all.size
  claim if is_valid { @is_valid(image) and found + @rest(image) == all }

  for i, edit triple in found {
    invariant if is_valid {
      @is_valid(image) and @rest(image) == all[i..] and every k in 0..i { found[k] == all[k] }
    }

    pair = @next_pair(image) else panic("a search finds the matches that it counted")
    relation = u32(image.layers.relations.at(pair))
    triple = Triple { subject: @subject, relation, object: @object }
  }
}

simd fn Between.next_pair(edit self, image: Image) -> Int? {
  spec was_valid = (old self).is_valid(image)
  claim self == Between { ..old self, untried: Span { ..old @untried, start: @untried.start } }
  claim result is none or old @untried.start < @untried.start <= @untried.end
  claim if was_valid {
    @is_valid(image)
      and @takes(image, (old self).rest(image), result, @rest(image))
      and (result is not none or @rest(image).size == 0)
  }

  var misses = 0, wait = leap_cost
  while @untried.start < @untried.end {
    decreases @untried.size()
    invariant if was_valid { @is_valid(image) and @rest(image) == (old self).rest(image) }

    found = @try_next(image)
    @untried.start += 1
    if found is not none { return found }
    misses = if misses + 1 < wait { misses + 1 } else { 0 }
    if misses == 0 and @untried.size() > 2 * leap_cost {
      landing = @leap(image)
      wait = if landing - @untried.start < leap_cost {
        min(4 * wait, longest_wait)
      } else {
        leap_cost
      }

      @untried.start = landing
    }
  }

  none
}

// Returns where to go on trying. It finds the first pair in the other list that hasn't been passed,
// and skips all that come before that one. So a few leaps get past each relation of either list.
fn Between.leap(self, image: Image) -> Int {
  proved require @untried.start < @untried.end
  claim @untried.start <= result <= @untried.end
  claim if @is_valid(image) { @rest_from(image, result) == @rest(image) }

  if @tries is :facts { return @untried.start }
  (other, others) = @other_list(image)
  next = @tries.rank(image, @untried.start)
  at = others.partition_point(i => other.rank(image, i) < next)
  landing = if at < others.end {
    wanted = other.rank(image, at)
    @untried.partition_point(i => @tries.rank(image, i) < wanted)
  } else {
    @untried.end
  }

  proof if @is_valid(image) { @leaps_over_no_match(image, at, landing) }
  landing
}

// The object's entries if it tries the subject's pairs, and the other way around.
inline fn Between.other_list(self, image: Image) -> (Tries, Span) {
  if @tries is :pairs { (:entries, image.by_object.entries(@object)) } else { (:pairs, @pairs) }
}

// What both lists are sorted by: an item's relation, and then its pair.
inline fn Tries.rank(self, image: Image, at: Int) -> (Int, Int) {
  claim result == @rank_of(image, at)

  pair = if self is :entries { image.by_object.pairs.at(at) } else { at }
  (image.layers.relations.at(pair), pair)
}

// Returns the pair of the first thing that's untried, if that's a match.
inline fn Between.try_next(self, image: Image) -> Int? {
  proved require @untried.start < @untried.end
  claim if @is_valid(image) {
    @takes(image, @rest(image), result, @rest_from(image, @untried.start + 1))
  }

  at = @untried.start
  match @tries {
    :facts => {
      proof if @is_valid(image) { @tries_fact(image, at) }
      if image.layers.objects.at(at) == @object {
        image.layers.fact_bounds.list_of(at)
      } else {
        none
      }
    }
    :pairs => {
      fact = image.layers.find_fact(at, @object)
      proof if @is_valid(image) { @tries_pair(image, at, fact) }
      if fact is none { none } else { at }
    }
    :entries => {
      proof if @is_valid(image) { @tries_entry(image, at) }
      pair = image.by_object.pairs.at(at)
      if @pairs.start <= pair < @pairs.end { pair } else { none }
    }
  }
}
