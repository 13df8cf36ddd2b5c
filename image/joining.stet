// Joins two patterns. It lists the one with fewer matches, and for each of those facts searches for
// the other, with the linked parts filled in.

part proofs/joining

import ./image { Image }
import ./layers { Triple }
import ./naming { Query, Role }
import ./probe { Links, Probe }
import ./proofs/names { are_named, names_of }
import ./search { Search }
import ./triples { Triples }

pub type Side = left | right

// Turns what's said of the starting fact and its partner into what's said of the left and the
// right, or back.
pub spec fn Side.arrange<T: Exact>(self, both: (T, T)) -> (T, T) {
  if self is :left { both } else { (both.1, both.0) }
}

// A result, as a starting fact and a partner.
pub type Pair = (Triple, Triple)

pub type Joiner {
  pub readonly starts_from: Side,
  // The starting pattern's facts that haven't been listed yet.
  pub readonly outer: Search,
  probe: Probe,
  // Some starting facts with their queries, of which the first `searched` have been searched for.
  batch: Triples,
  queries: [Query?; triples.capacity],
  searched: Size,
  // What's left of the last search.
  partners: Search,
}
  claim @searched <= @batch.size and (@searched > 0 or @partners.remaining == 0)

// The results that a valid joiner has yet to list.
pub spec fn Joiner.rest(self, image: Image) -> [Pair] {
  with_each(@starter(), @partners.rest(image)) + results(image, @probe, @unstarted(image))
}

pub spec fn Joiner.is_valid(self, image: Image) -> Bool {
  image.is_sound()
    and @outer.is_valid(image)
    and are_named(image, @outer.rest(image))
    and @probe.is_valid(image)
    and are_queries(image, @probe, @batch.list(), @queries, @batch.size)
    and @partners.is_valid(image)
}

// Whether a list has each result of a join once, and nothing else.
pub spec fn is_join(
  image: Image,
  pairs: [Pair],
  left: Query?,
  right: Query?,
  links: [(Role, Role)],
  side: Side,
) -> Bool {
  pairs.all_distinct(pair => pair) and every pair: Pair {
    pairs.has(pair) == is_result(image, side.arrange(pair), left, right, links)
  }
}

pub spec fn is_result(
  image: Image,
  facts: (Triple, Triple),
  left: Query?,
  right: Query?,
  links: [(Role, Role)],
) -> Bool {
  image.layers.facts().has(facts.0)
    and image.layers.facts().has(facts.1)
    and fits(left, facts.0)
    and fits(right, facts.1)
    and names_of(image, facts.0).agrees(names_of(image, facts.1), links)
}

spec fn fits(wanted: Query?, fact: Triple) -> Bool { wanted is some(query) and query.fits(fact) }

pub spec fn paired(starters: [Triple], partners: [Triple]) -> [Pair] {
  opaque

  claim result.size == min(starters.size, partners.size)
  claim every i in 0..result.size { result[i] == (starters[i], partners[i]) }

  range_list(0, min(starters.size, partners.size)).map(i => (starters[i], partners[i]))
}

// How many searches ahead a search's first and second cache misses are started.
const first_distance = 10
const second_distance = 5

// A query is none if nothing can match it.
pub fn start(image: Image, left: Query?, right: Query?, links: [(Role, Role)]) -> Joiner {
  claim if image.is_sound() {
    result.is_valid(image)
      and is_join(image, result.rest(image), left, right, links, result.starts_from)
  }

  left_search = search.start(image, left)
  right_search = search.start(image, right)
  is_left_first = left_search.remaining <= right_search.remaining
  side: Side = if is_left_first { :left } else { :right }
  pattern = Probe.new(image, if is_left_first { right } else { left }, linked_roles(links, side))
  proof if image.is_sound() {
    names.answers_are_facts(image, if is_left_first { left } else { right })
    results_are_a_join(image, pattern, left, right, links, side)
  }

  Joiner {
    starts_from: side,
    outer: if is_left_first { left_search } else { right_search },
    probe: pattern,
    batch: Triples.new(),
    queries: [none; triples.capacity],
    searched: 0,
    partners: search.empty(),
  }
}

inline fn linked_roles(links: [(Role, Role)], side: Side) -> Links {
  claim has_links(result, links, side)

  var is_linked = [[false; 3]; 3]
  for (left_role, right_role) in links {
    (known, filled) = if side is :left { (left_role, right_role) } else { (right_role, left_role) }
    is_linked[Int(known)][Int(filled)] = true
  }

  is_linked
}

// Adds results until there's no room or there are no more. Each is a starting fact and a partner.
pub simd fn Joiner.fill(edit self, image: Image, edit starters: Triples, edit partners: Triples) {
  require starters.size == partners.size
  spec all = paired((old starters).list(), (old partners).list()) + (old self).rest(image)
  claim starters.size == partners.size and (partners.room() == 0 or @is_finished())
  claim (old starters).list().is_prefix_of(starters.list())
    and (old partners).list().is_prefix_of(partners.list())
  claim @starts_from == old @starts_from
  claim if (old self).is_valid(image) {
    @is_valid(image) and paired(starters.list(), partners.list()) + @rest(image) == all
  }

  while partners.room() > 0 {
    decreases (@unstarted_count(), partners.room())
    invariant starters.size == partners.size
    invariant if (old self).is_valid(image) {
      @is_valid(image) and paired(starters.list(), partners.list()) + @rest(image) == all
    }

    spec before = paired(starters.list(), partners.list())
    if not @find_partners(image, edit partners) { return }
    starters.grow_to(partners.size, @batch.at(@searched - 1))
    prove paired(starters.list(), partners.list())
      == before + with_each(@starter(), partners.list()[before.size..])
  }
}

// Adds more of the last starting fact's partners, or else starts on the next one's. Returns false
// if the join is finished.
inline fn Joiner.find_partners(edit self, image: Image, edit found: Triples) -> Bool {
  proved require found.room() > 0
  claim (old found).list().is_prefix_of(found.list()) and @starts_from == old @starts_from
  claim if result {
    @searched > 0
      and (@unstarted_count(), found.room()) < ((old self).unstarted_count(), (old found).room())
  } else {
    @is_finished() and found == old found
  }

  claim if (old self).is_valid(image) {
    @is_valid(image)
      and with_each(@starter(), found.list()[old found.size..]) + @rest(image)
        == (old self).rest(image)
  }

  if @partners.remaining > 0 {
    @partners.fill(image, edit found)
  } else {
    if not @advance(image) { return false }
    if @searched - 1 + second_distance < @batch.size
        and @queries[@searched - 1 + second_distance] is some(later) {
      search.prefetch_more(image, later)
    }

    if @queries[@searched - 1] is some(query) {
      search.start_filling(image, query, edit found, edit @partners)
    }
  }

  proof with_each_joins(@starter(), found.list()[old found.size..], @partners.rest(image))
  true
}

// Moves on to the next starting fact, whose partners the caller then has to deal with. Returns
// false if there are no more.
inline fn Joiner.advance(edit self, image: Image) -> Bool {
  proved require @partners.remaining == 0
  claim identical(@partners, old @partners) and @starts_from == old @starts_from
  claim if result {
    @searched > 0 and @unstarted_count() < (old self).unstarted_count()
  } else {
    @is_finished()
  }

  claim if (old self).is_valid(image) { @is_valid(image) }
  claim if (old self).is_valid(image) and result {
    (old self).rest(image)
      == with_each(@starter(), search.answers(image, @queries[@searched - 1])) + @rest(image)
  }

  claim if (old self).is_valid(image) and not result { (old self).rest(image) == [] }

  if @searched == @batch.size { @next_batch(image) }
  if @searched == @batch.size { return false }
  if @searched + first_distance < @batch.size { @prefetch(image, @searched + first_distance) }
  spec waiting = @unstarted(image)
  @searched += 1
  proof unfold results(image, @probe, waiting)
  true
}

pub inline fn Joiner.is_finished(self) -> Bool {
  @outer.remaining == 0 and @searched == @batch.size and @partners.remaining == 0
}

simd fn Joiner.next_batch(edit self, image: Image) {
  proved require @searched == @batch.size, @partners.remaining == 0
  claim identical(self, Joiner {
    ..old self,
    outer: @outer,
    batch: @batch,
    queries: @queries,
    searched: 0,
  })

  claim @unstarted_count() == (old self).unstarted_count()
    and (@batch.size > 0 or @outer.remaining == 0)
  claim if (old self).is_valid(image) {
    @is_valid(image) and @unstarted(image) == (old self).unstarted(image)
  }

  @searched = 0
  @batch.remove_first(@batch.size)
  @outer.fill(image, edit @batch)
  prove if (old self).is_valid(image) {
    are_named(image, @batch.list()) and are_named(image, @outer.rest(image))
  }

  for i in 0..@batch.size {
    invariant if (old self).is_valid(image) {
      are_queries(image, @probe, @batch.list(), @queries, i)
    }

    @queries[i] = @probe.filled_from(image, @batch.at(i))
    if i < first_distance { @prefetch(image, i) }
  }
}

// A subject that's just after the one before it is already on its way.
inline fn Joiner.prefetch(self, image: Image, i: Int) {
  query = @queries[i] else return
  if i > 0 and (@queries[i - 1]?.subject, query.subject) is (some(before), some(subject)) {
    if 0 <= Int(subject) - before <= 4 { return }
  }

  search.prefetch(image, query)
}

// Returns how many results are left. It counts each starting fact's partners without listing them.
pub simd fn Joiner.count(self, image: Image) -> Int {
  claim if @is_valid(image) { result == @rest(image).size }

  var rest = Joiner { ..self, partners: search.empty() }, total: Int = @partners.remaining
  while rest.advance(image) {
    decreases rest.unstarted_count()
    invariant if @is_valid(image) {
      rest.is_valid(image) and total + rest.rest(image).size == @rest(image).size
    }

    total += search.start(image, rest.queries[rest.searched - 1]).remaining
  }

  total
}
