// Finds the relations from a subject to an object. It tries the subject's facts if it has few, and
// otherwise the subject's pairs or the object's entries, whichever are fewer. Those two lists are
// in the same order, so it can leap over a stretch of one that the other has nothing in.

part of search

data Between { subject: u32, object: u32, pairs: Span, tries: Tries, untried: Span }
type Tries = facts | pairs | entries

const few_facts = 48

// A leap takes about as long as this many tries, so a scan waits for that many misses first. After
// a leap that saved fewer, it waits four times as long, up to a limit.
const leap_cost = 64
const longest_wait = 1024

inline fn between(image: Image, subject: u32, object: u32) -> Search {
  claim result.is_for(image, Query { subject, relation: none, object })

  pairs = image.layers.pair_bounds.span(subject)
  var scan = Between {
    subject,
    object,
    pairs,
    tries: :facts,
    untried: image.layers.facts_of(pairs),
  }

  is_few = scan.untried.size() <= few_facts
  if not is_few {
    entries = image.by_object.entries(object)
    (scan.tries, scan.untried) = if entries.size() < pairs.size() {
      (Tries.entries, entries)
    } else {
      (Tries.pairs, pairs)
    }
  }

  proof if image.has_sound_facts() { scan.has_all_answers(image) }
  remaining = if is_few { scan.count_few(image) } else { scan.count(image) }
  Search { remaining, scan: :between(scan) }
}

// Counts the matches among a few facts without branching on them, and moves on to the first.
inline fn Between.count_few(edit self, image: Image) -> Size {
  proved require @tries is :facts, @untried.size() <= few_facts
  spec was_valid = (old self).is_valid(image)
  claim if was_valid {
    @is_valid(image) and @rest(image) == (old self).rest(image) and result == @rest(image).size
  }

  image.layers.fact_bounds.prefetch_item(@untried.start)
  var found = u64(0)
  for fact in reverse @untried.start..@untried.end {
    invariant found < 1 << max(@untried.end - fact, 0)
    invariant if was_valid { found.count_ones() == @rest_from(image, fact).size }
    invariant if was_valid and found != 0 {
      @rest_from(image, fact + found.trailing_zeros()) == @rest_from(image, fact)
    }

    is_match = image.layers.objects.at(fact) == @object
    proof shifting_in_a_bit(found, u64(Int(is_match)))
    proof if was_valid { @tries_fact(image, fact) }
    found = (found <<% 1) | u64(Int(is_match))
  }

  @untried.start += found.trailing_zeros()
  found.count_ones()
}

inline fn Between.count(self, image: Image) -> Size {
  claim if @is_valid(image) { result == @rest(image).size }

  var counter = copy self, count: Size = 0
  while counter.next_pair(image) is not none {
    decreases max(counter.untried.size(), 0)
    invariant if @is_valid(image) {
      counter.is_valid(image) and count + counter.rest(image).size == @rest(image).size
    }

    count += 1
  }

  count
}

inline fn Between.fill(edit self, image: Image, edit found: [Triple]) {
  spec all = (old self).rest(image)
  spec is_valid = (old self).is_valid(image) and found.size <= all.size
  claim if is_valid { @is_valid(image) and found + @rest(image) == all }

  for i, edit triple in found {
    invariant if is_valid {
      @is_valid(image) and @rest(image) == all[i..] and every k in 0..i { found[k] == all[k] }
    }

    pair = @next_pair(image) else panic("a search finds the matches that it counted")
    relation = u32(image.layers.relations.at(pair))
    triple = Triple { subject: @subject, relation, object: @object }
  }
}

simd fn Between.next_pair(edit self, image: Image) -> Int? {
  spec was_valid = (old self).is_valid(image)
  claim self == Between { ..old self, untried: Span { ..old @untried, start: @untried.start } }
  claim result is none or old @untried.start < @untried.start <= @untried.end
  claim if was_valid {
    @is_valid(image)
      and @takes(image, (old self).rest(image), result, @rest(image))
      and (result is not none or @rest(image).size == 0)
  }

  var misses = 0, wait = leap_cost
  while @untried.start < @untried.end {
    decreases @untried.size()
    invariant if was_valid { @is_valid(image) and @rest(image) == (old self).rest(image) }

    found = @try_next(image)
    @untried.start += 1
    if found is not none { return found }
    misses = if misses + 1 < wait { misses + 1 } else { 0 }
    if misses == 0 and @untried.size() > 2 * leap_cost {
      landing = @leap(image)
      wait = if landing - @untried.start < leap_cost {
        min(4 * wait, longest_wait)
      } else {
        leap_cost
      }

      @untried.start = landing
    }
  }

  none
}

// Returns where to go on trying. It finds the first pair in the other list that hasn't been passed,
// and skips all that come before that one. So a few leaps get past each relation of either list.
fn Between.leap(self, image: Image) -> Int {
  proved require @untried.start < @untried.end
  claim @untried.start <= result <= @untried.end
  claim if @is_valid(image) { @rest_from(image, result) == @rest(image) }

  if @tries is :facts { return @untried.start }
  (other, others) = @other_list(image)
  next = @tries.rank(image, @untried.start)
  at = others.partition_point(i => other.rank(image, i) < next)
  landing = if at < others.end {
    wanted = other.rank(image, at)
    @untried.partition_point(i => @tries.rank(image, i) < wanted)
  } else {
    @untried.end
  }

  proof if @is_valid(image) { @leaps_over_no_match(image, at, landing) }
  landing
}

// The object's entries if it tries the subject's pairs, and the other way around.
inline fn Between.other_list(self, image: Image) -> (Tries, Span) {
  if @tries is :pairs { (:entries, image.by_object.entries(@object)) } else { (:pairs, @pairs) }
}

// What both lists are sorted by: an item's relation, and then its pair.
inline fn Tries.rank(self, image: Image, at: Int) -> (Int, Int) {
  claim result == @rank_of(image, at)

  pair = if self is :entries { image.by_object.pairs.at(at) } else { at }
  (image.layers.relations.at(pair), pair)
}

// Returns the pair of the first thing that's untried, if that's a match.
inline fn Between.try_next(self, image: Image) -> Int? {
  proved require @untried.start < @untried.end
  claim if @is_valid(image) {
    @takes(image, @rest(image), result, @rest_from(image, @untried.start + 1))
  }

  at = @untried.start
  match @tries {
    :facts => {
      proof if @is_valid(image) { @tries_fact(image, at) }
      if image.layers.objects.at(at) == @object {
        image.layers.fact_bounds.list_of(at)
      } else {
        none
      }
    }
    :pairs => {
      fact = image.layers.find_fact(at, @object)
      proof if @is_valid(image) { @tries_pair(image, at, fact) }
      if fact is none { none } else { at }
    }
    :entries => {
      proof if @is_valid(image) { @tries_entry(image, at) }
      pair = image.by_object.pairs.at(at)
      if @pairs.start <= pair < @pairs.end { pair } else { none }
    }
  }
}
