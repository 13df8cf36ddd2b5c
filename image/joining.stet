// Joins two patterns. It lists the one with fewer matches, and for each of those facts searches for
// the other, with the linked parts filled in.

import ./image { Image }
import ./naming { Query, Role }
import ./probe { Probe }
import ./search { Search }
import ./triples { Triples }

pub type Side = left | right

pub type Joiner {
  pub readonly starts_from: Side,
  // The starting pattern's facts that haven't been listed yet.
  pub readonly outer: Search,
  probe: Probe,
  // Some starting facts with their queries, of which the first `searched` have been searched for.
  batch: Triples,
  queries: [Query?; triples.capacity],
  searched: Size,
  // What's left of the last search.
  partners: Search,
}

// How many searches ahead a search's first and second cache misses are started.
const first_distance = 10
const second_distance = 5

// A query is none if nothing can match it.
pub fn start(image: Image, left: Query?, right: Query?, links: [(Role, Role)]) -> Joiner {
  left_search = search.start(image, left)
  right_search = search.start(image, right)
  is_left_first = left_search.remaining <= right_search.remaining

  var is_linked = [[false; 3]; 3]
  for (left_role, right_role) in links {
    (known, filled) = if is_left_first { (left_role, right_role) } else { (right_role, left_role) }
    is_linked[Int(known)][Int(filled)] = true
  }

  Joiner {
    starts_from: if is_left_first { :left } else { :right },
    outer: if is_left_first { left_search } else { right_search },
    probe: Probe.new(image, if is_left_first { right } else { left }, is_linked),
    batch: Triples.new(),
    queries: [none; triples.capacity],
    searched: 0,
    partners: search.empty(),
  }
}

// Adds results until there's no room or there are no more. Each is a starting fact and a partner.
pub simd fn Joiner.fill(edit self, image: Image, edit starters: Triples, edit partners: Triples) {
  require starters.size == partners.size

  while partners.room() > 0 {
    if @partners.remaining > 0 {
      @partners.fill(image, edit partners)
    } else {
      if @searched == @batch.size and not @next_batch(image) { return }
      if @searched + first_distance < @batch.size { @prefetch(image, @searched + first_distance) }
      if @searched + second_distance < @batch.size
          and @queries[@searched + second_distance] is some(later) {
        search.prefetch_more(image, later)
      }

      @searched += 1
      query = @queries[@searched - 1] else continue
      search.start_filling(image, query, edit partners, edit @partners)
    }

    while starters.size < partners.size { starters.push(@batch.at(@searched - 1)) }
  }
}

pub inline fn Joiner.is_finished(self) -> Bool {
  @outer.remaining == 0 and @searched == @batch.size and @partners.remaining == 0
}

// Returns false if there are no more starting facts.
simd fn Joiner.next_batch(edit self, image: Image) -> Bool {
  @batch.remove_first(@batch.size)
  @searched = 0
  @outer.fill(image, edit @batch)
  for i in 0..@batch.size {
    @queries[i] = @probe.filled_from(image, @batch.at(i))
    if i < first_distance { @prefetch(image, i) }
  }

  @batch.size > 0
}

// A subject that's just after the one before it is already on its way.
inline fn Joiner.prefetch(self, image: Image, i: Int) {
  query = @queries[i] else return
  if i > 0 and (@queries[i - 1]?.subject, query.subject) is (some(before), some(subject)) {
    if 0 <= Int(subject) - before <= 4 { return }
  }

  search.prefetch(image, query)
}

// Returns how many results are left. It counts each starting fact's partners without listing them.
pub simd fn Joiner.count(self, image: Image) -> Int {
  var rest = copy self, total: Int = @partners.remaining
  loop {
    for i in rest.searched..rest.batch.size {
      if i + first_distance < rest.batch.size { rest.prefetch(image, i + first_distance) }
      total += search.start(image, rest.queries[i]).remaining
    }

    if not rest.next_batch(image) { return total }
  }
}
