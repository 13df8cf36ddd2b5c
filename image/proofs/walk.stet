// How a walk is seen as a list of turns, and why it ends.

part of walk

pub spec fn Walk.turns(self, image: Image) -> [Turn] {
  opaque

  claim result.size == @searches.size
  claim every t in 0..result.size { result[t] == turn_at(image, @draft, @searches[t], t) }

  range_list(0, @searches.size).map(t => turn_at(image, @draft, @searches[t], t))
}

spec fn turn_at(image: Image, so_far: Draft, matches: Search, t: Int) -> Turn {
  pattern = if 0 <= t < so_far.order.size { so_far.order[t] } else { 0 }
  Turn {
    pattern,
    fact: so_far.fact_of(image, pattern),
    untried: all_names_of(image, matches.rest(image)),
  }
}

// Whether its parts fit together, and the first few turns are on facts that have names.
spec fn Walk.is_ready(self, image: Image, asked: Question, named_count: Int) -> Bool {
  image.is_sound()
    and @searches.size <= @draft.order.size
    and @draft.has_binders(asked, @searches.size)
    and @draft.is_named(image, named_count)
    and every matches in @searches {
      matches.is_valid(image) and are_named(image, matches.rest(image))
    }
}

proof fn answers_are_fresh(
  image: Image,
  asked: Question,
  settled: [Turn],
  query: Query?,
  turn: Turn,
) {
  require image.is_sound(), 0 <= turn.pattern < asked.goals.size
  require turn.untried == all_names_of(image, search.answers(image, query))
  require every fact: Names {
    turns.may_come(image, asked, settled, turn.pattern, fact)
      == question.matches(image, query, fact)
  }

  claim turns.is_fresh(image, asked, settled, turn)

  found = search.answers(image, query)
  names.answers_are_facts(image, query)
  prove every j in 0..found.size {
    every i in 0..j {
      names.names_of(image, found[i]) != names.names_of(image, found[j])
    }
  } by {
    names.same_names_same_fact(image, found[i], found[j])
  }
}

// If no answer follows the turns before the last, none follows just those that are needed.
proof fn Walk.may_go_back(self, image: Image, asked: Question, kept: Int) {
  last = @searches.size - 1

  require @is_valid(image, asked), 0 <= kept <= last, @searches[last].remaining == 0
  require kept == last or @fruitful < last and @draft.is_enough(asked, last, [], kept)

  all = @turns(image)
  claim turns.are_valid(image, asked, all[..kept], min(@fruitful, kept))
  claim every facts: [Names] {
    turns.will_give(image, asked, all[..kept], facts) == @will_give(image, asked, facts)
  }

  if kept < last {
    turns.running_out(image, asked, all, @fruitful)
    turns.settled_turns_agree(image, asked, all[..last])
    prove every facts: [Names] {
      not (asked.is_answer(image, facts) and follows(facts, all[..kept]))
    } by {
      if asked.is_answer(image, facts) and follows(facts, all[..kept]) {
        @draft.following(image, asked, all[..last], [], kept, facts)
        @draft.splicing(image, asked, all[..last], [], facts)
      }
    }
  }

  turns.going_back(image, asked, all, @fruitful, kept)
}

// Whether a list has each answer that it has given since it was `before`, once.
spec fn Walk.has_given(
  self,
  image: Image,
  asked: Question,
  before: Walk,
  given: [[Names]],
) -> Bool {
  given.all_distinct(facts => facts)
    and (every facts in given {
      before.will_give(image, asked, facts) and not @will_give(image, asked, facts)
    })
    and every facts: [Names] {
      before.will_give(image, asked, facts) == (given.has(facts) or @will_give(image, asked, facts))
    }
}

proof fn Walk.has_counted_all(self, image: Image, asked: Question, before: Walk, given: [[Names]]) {
  require @has_given(image, asked, before, given)
  require every facts: [Names] { not @will_give(image, asked, facts) }
  claim every listing: [[Names]] {
    not before.is_rest(image, asked, listing) or given.size == listing.size
  }

  prove every listing: [[Names]] {
    if before.is_rest(image, asked, listing) { given.size == listing.size }
  } by {
    lists.same_members_once(given, listing)
  }
}

spec fn work(searches: [Search], pattern_count: Int) -> Int {
  claim result >= 0

  last = searches.last() else return 0
  work(searches[..searches.size - 1], pattern_count)
    + last.remaining * work_for_match(pattern_count - searches.size)
    + 1
}

// A match takes a step, and may start a search with as many matches as a Size can count.
spec fn work_for_match(later_patterns: Int) -> Int {
  claim result >= 1

  if later_patterns <= 0 { 1 } else { (1 << 56) * work_for_match(later_patterns - 1) + 2 }
}

proof fn fewer_searches_are_less_work(searches: [Search], pattern_count: Int, kept: Int) {
  require 0 <= kept <= searches.size
  claim work(searches[..kept], pattern_count) + (searches.size - kept)
    <= work(searches, pattern_count)

  if kept < searches.size {
    fewer_searches_are_less_work(searches[..searches.size - 1], pattern_count, kept)
  }
}
