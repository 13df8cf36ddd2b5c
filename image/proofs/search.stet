// The facts that fit a query in some range, which the proofs of every kind of scan go back to.

part of search

// The facts that fit a query, of those from `start` up to `end`.
spec fn fitting(facts: [Triple], query: Query, start: Int, end: Int) -> [Triple] {
  opaque

  claim result.size <= max(end - start, 0)

  if 0 <= start <= end <= facts.size {
    facts[start..end].filter(fact => query.fits(fact))
  } else {
    []
  }
}

proof fn fitting_splits(facts: [Triple], query: Query, start: Int, middle: Int, end: Int) {
  require 0 <= start <= middle <= end <= facts.size
  claim fitting(facts, query, start, end)
    == fitting(facts, query, start, middle) + fitting(facts, query, middle, end)

  unfold fitting(facts, query, start, end)
  unfold fitting(facts, query, start, middle)
  unfold fitting(facts, query, middle, end)
}

proof fn all_fit(facts: [Triple], query: Query, start: Int, end: Int) {
  require 0 <= start <= end <= facts.size, every i in start..end { query.fits(facts[i]) }
  claim fitting(facts, query, start, end) == facts[start..end]

  unfold fitting(facts, query, start, end)
}

proof fn none_fit(facts: [Triple], query: Query, start: Int, end: Int) {
  require 0 <= start <= end <= facts.size, every i in start..end { not query.fits(facts[i]) }
  claim fitting(facts, query, start, end) == []
}

proof fn fitting_steps(facts: [Triple], query: Query, at: Int, end: Int) {
  require 0 <= at < end <= facts.size

  rest = fitting(facts, query, at + 1, end)
  claim fitting(facts, query, at, end)
    == if query.fits(facts[at]) { [facts[at]] + rest } else { rest }
}

// Looking at a wider range finds no more, if nothing fits outside the narrower one.
proof fn fitting_narrows(facts: [Triple], query: Query, from: Int, to: Int, start: Int, end: Int) {
  require 0 <= from <= start <= end <= to <= facts.size
  require every i in from..to { start <= i < end or not query.fits(facts[i]) }
  claim fitting(facts, query, from, to) == fitting(facts, query, start, end)
}

proof fn answers_are_within(image: Image, query: Query, start: Int, end: Int) {
  facts = in_order(image, query.is_backward())

  require 0 <= start <= end <= facts.size
  require every i in 0..facts.size { start <= i < end or not query.fits(facts[i]) }

  claim answers(image, query) == fitting(facts, query, start, end)

  fitting_narrows(facts, query, 0, facts.size, start, end)
  unfold fitting(facts, query, 0, facts.size)
  unfold answers(image, query)
}

proof fn answers_are_a_run(image: Image, query: Query, start: Int, end: Int) {
  facts = in_order(image, query.is_backward())

  require 0 <= start <= end <= facts.size
  require every i in 0..facts.size { query.fits(facts[i]) == (start <= i < end) }

  claim answers(image, query) == facts[start..end]

  answers_are_within(image, query, start, end)
  all_fit(facts, query, start, end)
}
