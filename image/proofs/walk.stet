// Why a walk ends.

part of walk

spec fn work(searches: [Search], pattern_count: Int) -> Int {
  claim result >= 0

  last = searches.last() else return 0
  work(searches[..searches.size - 1], pattern_count)
    + last.remaining * work_for_match(pattern_count - searches.size)
    + 1
}

// A match takes a step, and may start a search with as many matches as a Size can count.
spec fn work_for_match(later_patterns: Int) -> Int {
  claim result >= 1

  if later_patterns <= 0 { 1 } else { (1 << 56) * work_for_match(later_patterns - 1) + 2 }
}

proof fn fewer_searches_are_less_work(searches: [Search], pattern_count: Int, kept: Int) {
  require 0 <= kept <= searches.size
  claim work(searches[..kept], pattern_count) + (searches.size - kept)
    <= work(searches, pattern_count)

  if kept < searches.size {
    fewer_searches_are_less_work(searches[..searches.size - 1], pattern_count, kept)
  }
}
