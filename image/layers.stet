// The facts, as numbers, sorted by subject, then relation, then object. A *pair* is a subject with
// one of its relations. The first layer lists each subject's pairs, and the second each pair's
// objects. Subjects aren't stored, since a subject's number is that of its list. On the right are
// the facts (0, 0, 1), (0, 0, 2), (0, 1, 0) and (1, 1, 2).
//
//   bounds    where each subject's pairs end       0 1 1
//   packed    the relation of each pair            0 1 1
//   bounds    where each pair's facts end          0 1 1 1
//   packed    the object of each fact              1 2 0 2
//
// A pair or a fact is known by its position in its layer.

import cursor { Cursor }
import parallel
import ./bounds { Bounds }
import ./damage { Damaged, insist }
import ./packed { Packed }
import ./parts { PartSize }
import ./span { Span }

// A fact as numbers. Each of its three parts is numbered from 0.
pub data Triple { subject: u32, relation: u32, object: u32 }

pub type Layers {
  pub readonly pair_bounds: Bounds,
  pub readonly relations: Packed,
  pub readonly fact_bounds: Bounds,
  pub readonly objects: Packed,
}

pub fn read(edit input: Cursor) -> Layers {
  pair_bounds = bounds.read(edit input)
  relations = packed.read(edit input)
  fact_bounds = bounds.read(edit input)
  objects = packed.read(edit input)
  insist(pair_bounds.item_count == relations.size and relations.size == fact_bounds.list_count)
  insist(fact_bounds.item_count == objects.size)
  Layers { pair_bounds, relations, fact_bounds, objects }
}

// Refuses the layers unless they use exactly the numbers that have names, and hold no fact twice.
pub fn Layers.check(
  self,
  subject_count: Size,
  relation_count: Size,
  object_count: Size,
  part_size: PartSize,
) fails Damaged {
  insist(@pair_bounds.list_count == subject_count)
  check_layer(@pair_bounds, @relations, relation_count, part_size)
  check_layer(@fact_bounds, @objects, object_count, part_size)
}

// Each list has to rise, and the lists together have to have every number below the limit.
fn check_layer(lists: Bounds, items: Packed, limit: Size, part_size: PartSize) fails Damaged {
  // Each part has a bit for every number, so there are only a few parts.
  cuts = parts.cuts(items.size, max(part_size, items.size.ceil_div(8)))
  var seen = List.filled(limit.ceil_div(64), u64(0))
  for part in parallel.filled_by(
    cuts.size - 1,
    k => check_part(lists, items, limit, cuts[k], cuts[k + 1]),
  ) {
    for i, word in part { seen[i] |= word }
  }

  insist(seen.sum(word => word.count_ones()) == limit)
}

// Returns a bit for each number, which is set if the part has it.
simd fn check_part(lists: Bounds, items: Packed, limit: Size, start: Int, end: Int) -> List<u64>
    fails Damaged {
  var seen = List.filled(limit.ceil_div(64), u64(0)), lowest_allowed = 0
  for i in max(start - 1, 0)..end {
    item = items.at(i)
    insist(lowest_allowed <= item < limit)
    seen[item >> 6] |= u64(1) << (item & 63)
    lowest_allowed = (item + 1) & (lists.end_bit(i) - 1)  // That's 0 after a list's end.
  }

  seen
}

pub inline fn Layers.find_pair(self, subject: Int, relation: Int) -> Int? {
  @relations.find(@pair_bounds.span(subject), relation)
}

pub inline fn Layers.find_fact(self, pair: Int, object: Int) -> Int? {
  @objects.find(@fact_bounds.span(pair), object)
}

pub inline fn Layers.facts_of(self, pairs: Span) -> Span {
  Span { start: @fact_bounds.start_of(pairs.start), end: @fact_bounds.start_of(pairs.end) }
}

// Starts to fetch the boundaries of a few subjects' lists, and perhaps their numbers too.
pub inline fn Layers.prefetch_subjects(self, subjects: Span, with_numbers: Bool) {
  pairs = @pair_bounds.prefetch(subjects)
  facts = @fact_bounds.prefetch(pairs)
  if with_numbers {
    @relations.prefetch_span(pairs.widened(bounds.usual_error))
    @objects.prefetch_span(facts.widened(bounds.usual_error))
  }
}

// Starts to fetch what it takes to find a pair's subject and objects.
pub inline fn Layers.prefetch_pair(self, pair: Int) {
  @pair_bounds.prefetch_item(pair)
  @objects.prefetch_span(
    @fact_bounds.prefetch(Span { start: pair, end: pair }).widened(bounds.usual_error)
  )
}

// A fact's position, with the pair and the subject that it belongs to.
pub data Place { subject: Int, pair: Int, fact: Int }

// Returns the fact at a place, and moves the place on to the next.
pub inline fn Layers.step(self, edit place: Place) -> Triple {
  triple = Triple {
    subject: u32(place.subject),
    relation: u32(@relations.at(place.pair)),
    object: u32(@objects.at(place.fact)),
  }

  ends_pair = @fact_bounds.end_bit(place.fact)
  place.subject += ends_pair & @pair_bounds.end_bit(place.pair)
  place.pair += ends_pair
  place.fact += 1
  triple
}
