// The facts, as numbers, sorted by subject, then relation, then object. A *pair* is a subject with
// one of its relations. The first layer lists each subject's pairs, and the second each pair's
// objects. Subjects aren't stored, since a subject's number is that of its list. On the right are
// the facts (0, 0, 1), (0, 0, 2), (0, 1, 0) and (1, 1, 2).
//
//   bounds    where each subject's pairs end       0 1 1
//   packed    the relation of each pair            0 1 1
//   bounds    where each pair's facts end          0 1 1 1
//   packed    the object of each fact              1 2 0 2
//
// A pair or a fact is known by its position in its layer.

part proofs/layers

import cursor { Cursor }
import parallel
import ./bounds { Bounds }
import ./damage { Damaged, insist }
import ./packed { Packed }
import ./parts { PartSize }
import ./span { Span }

// A fact as numbers. Each of its three parts is numbered from 0.
pub data Triple { subject: u32, relation: u32, object: u32 }

pub spec fn Triple.is_before(self, other: Triple) -> Bool {
  @subject < other.subject
    or @subject == other.subject
      and (@relation < other.relation or @relation == other.relation and @object < other.object)
}

pub spec fn Triple.is_before_by_object(self, other: Triple) -> Bool {
  @object < other.object
    or @object == other.object
      and (@relation < other.relation or @relation == other.relation and @subject < other.subject)
}

// How many names each part has.
pub data Counts { subjects: Int, relations: Int, objects: Int }

pub spec fn Counts.has(self, fact: Triple) -> Bool {
  fact.subject < @subjects and fact.relation < @relations and fact.object < @objects
}

pub type Layers {
  pub readonly pair_bounds: Bounds,
  pub readonly relations: Packed,
  pub readonly fact_bounds: Bounds,
  pub readonly objects: Packed,
}
  claim @pair_bounds.item_count == @relations.size == @fact_bounds.list_count
  claim @fact_bounds.item_count == @objects.size

// What the layers hold. Every claim about a query's answers goes back to this.
pub spec fn Layers.facts(self) -> [Triple] {
  opaque

  claim result.size == @objects.size
  claim every i in 0..result.size {
    result[i] == @triple(@fact_bounds.list_at(i), @objects.item(i))
  }

  range_list(0, @objects.size).map(i => @triple(@fact_bounds.list_at(i), @objects.item(i)))
}

pub spec fn Layers.triple(self, pair: Int, object: Int) -> Triple {
  Triple {
    subject: narrowed(@pair_bounds.list_at(pair)),
    relation: narrowed(@relations.item(pair)),
    object: narrowed(object),
  }
}

// Only layers that aren't sound have a number that doesn't fit.
spec fn narrowed(number: Int) -> u32 {
  if 0 <= number < 1 << 32 { u32(number) } else { 0 }
}

pub spec fn Layers.has_fact(self, pair: Int, object: Int) -> Bool {
  any i in 0..@objects.size {
    @fact_bounds.list_at(i) == pair and @objects.item(i) == object
  }
}

// The first pair from `first` on that has a relation, or else the end.
pub spec fn Layers.next_pair_with(self, relation: Int, first: Int) -> Int {
  decreases max(@relations.size - first, 0)
  claim first <= result <= max(first, @relations.size)
  claim result >= @relations.size or @relations.item(result) == relation
  claim every pair in first..result { @relations.item(pair) != relation }

  is_found = first >= @relations.size or @relations.item(first) == relation
  if is_found { first } else { @next_pair_with(relation, first + 1) }
}

// Whether each list rises.
pub spec fn Layers.is_sound(self) -> Bool {
  is_sound_layer(@pair_bounds, @relations, bounds.max_items)
    and is_sound_layer(@fact_bounds, @objects, bounds.max_items)
}

// Whether every number has a name.
pub spec fn Layers.is_named(self, counts: Counts) -> Bool {
  @pair_bounds.list_count == counts.subjects
    and 0 <= counts.relations <= @relations.size
    and 0 <= counts.objects <= @objects.size
    and is_sound_layer(@pair_bounds, @relations, counts.relations)
    and is_sound_layer(@fact_bounds, @objects, counts.objects)
}

pub fn read(edit input: Cursor) -> Layers {
  pair_bounds = bounds.read(edit input)
  relations = packed.read(edit input)
  fact_bounds = bounds.read(edit input)
  objects = packed.read(edit input)
  insist(pair_bounds.item_count == relations.size and relations.size == fact_bounds.list_count)
  insist(fact_bounds.item_count == objects.size)
  Layers { pair_bounds, relations, fact_bounds, objects }
}

// Refuses the layers unless they use exactly the numbers that have names, and hold no fact twice.
pub fn Layers.check(self, counts: Counts, part_size: PartSize) fails Damaged {
  claim if succeeds { @is_sound() and @is_named(counts) }
  claim never panics

  insist(@pair_bounds.list_count == counts.subjects)
  insist(0 <= counts.relations <= @relations.size and 0 <= counts.objects <= @objects.size)
  check_layer(@pair_bounds, @relations, counts.relations, part_size)
  check_layer(@fact_bounds, @objects, counts.objects, part_size)
}

// Each list has to rise, and the lists together have to have every number below the limit.
fn check_layer(lists: Bounds, items: Packed, limit: Size, part_size: PartSize) fails Damaged {
  require lists.item_count == items.size
  claim if succeeds { is_sound_layer(lists, items, limit) }
  claim never panics

  // Each part has a bit for every number, so there are only a few parts.
  cuts = parts.cuts(items.size, max(part_size, items.size.ceil_div(8)))
  found =
    parallel.filled_by(cuts.size - 1, k => check_part(lists, items, limit, cuts[k], cuts[k + 1]))
  prove every k in 0..cuts.size - 1 {
    every i in cuts[k]..cuts[k + 1] { is_in_order(lists, items, limit, i) }
  }

  var seen = List.filled(limit.ceil_div(64), u64(0))
  prove every part in found { part.size == seen.size }
  for part in found {
    for i, word in part { seen[i] |= word }
  }

  insist(seen.sum(word => word.count_ones()) == limit)
}

// Returns a bit for each number, which is set if the part has it.
simd fn check_part(lists: Bounds, items: Packed, limit: Size, start: Int, end: Int) -> List<u64>
    fails Damaged {
  require 0 <= start <= end <= items.size, lists.item_count == items.size
  claim if succeeds { result.size == limit.ceil_div(64) }
  claim if succeeds {
    every i in start..end { is_in_order(lists, items, limit, i) }
  }

  claim never panics

  var seen = List.filled(limit.ceil_div(64), u64(0)), lowest_allowed = 0
  for i in max(start - 1, 0)..end {
    invariant every done in start..i { is_in_order(lists, items, limit, done) }
    invariant if i >= max(start, 1) and lists.list_at(i - 1) == lists.list_at(i) {
      lowest_allowed == items.item(i - 1) + 1
    }

    item = items.at(i)
    insist(lowest_allowed <= item < limit)
    seen[item >> 6] |= u64(1) << (item & 63)
    lowest_allowed = (item + 1) & (lists.end_bit(i) - 1)  // That's 0 after a list's end.
  }

  seen
}

pub inline fn Layers.find_pair(self, subject: Int, relation: Int) -> Int? {
  require 0 <= subject < @pair_bounds.list_count, relation >= 0
  claim if result is some(pair) {
    0 <= pair < @relations.size
      and @pair_bounds.list_at(pair) == subject
      and @relations.item(pair) == relation
  }

  claim if result is none and @is_sound() {
    every pair in 0..@relations.size {
      @pair_bounds.list_at(pair) != subject or @relations.item(pair) != relation
    }
  } by {
    whole_list_rises(@pair_bounds, @relations, bounds.max_items, subject)
  }

  claim never panics

  @relations.find(@pair_bounds.span(subject), relation)
}

pub inline fn Layers.find_fact(self, pair: Int, object: Int) -> Int? {
  require 0 <= pair < @fact_bounds.list_count, object >= 0
  claim if result is some(fact) {
    0 <= fact < @objects.size
      and @fact_bounds.list_at(fact) == pair
      and @objects.item(fact) == object
  }

  claim if result is none and @is_sound() { not @has_fact(pair, object) } by {
    whole_list_rises(@fact_bounds, @objects, bounds.max_items, pair)
  }

  claim never panics

  @objects.find(@fact_bounds.span(pair), object)
}

pub inline fn Layers.facts_of(self, pairs: Span) -> Span {
  Span { start: @fact_bounds.start_of(pairs.start), end: @fact_bounds.start_of(pairs.end) }
}

// Starts to fetch the boundaries of a few subjects' lists, and perhaps their numbers too.
pub inline fn Layers.prefetch_subjects(self, subjects: Span, with_numbers: Bool) {
  claim never panics

  pairs = @pair_bounds.prefetch(subjects)
  facts = @fact_bounds.prefetch(pairs)
  if with_numbers {
    @relations.prefetch_span(pairs.widened(bounds.usual_error))
    @objects.prefetch_span(facts.widened(bounds.usual_error))
  }
}

// Starts to fetch what it takes to find a pair's subject and objects.
pub inline fn Layers.prefetch_pair(self, pair: Int) {
  claim never panics

  @pair_bounds.prefetch_item(pair)
  @objects.prefetch_span(
    @fact_bounds.prefetch(Span { start: pair, end: pair }).widened(bounds.usual_error)
  )
}

// A fact's position, with the pair and the subject that it belongs to.
pub data Place { subject: Int, pair: Int, fact: Int }

pub spec fn Layers.is_place(self, place: Place) -> Bool {
  place.pair == @fact_bounds.list_at(place.fact)
    and place.subject == @pair_bounds.list_at(place.pair)
}

// Returns the fact at a place, and moves the place on to the next.
pub inline fn Layers.step(self, edit place: Place) -> Triple {
  claim 0 <= old place.fact < @objects.size and place.fact == old place.fact + 1
  claim if @is_place(old place) { @is_place(place) and result == @facts()[old place.fact] }

  triple = Triple {
    subject: u32(place.subject),
    relation: u32(@relations.at(place.pair)),
    object: u32(@objects.at(place.fact)),
  }

  ends_pair = @fact_bounds.end_bit(place.fact)
  place.subject += ends_pair & @pair_bounds.end_bit(place.pair)
  place.pair += ends_pair
  place.fact += 1
  triple
}
