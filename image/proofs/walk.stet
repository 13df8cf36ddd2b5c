// How a walk is seen as a list of turns, and why it ends.

part of walk

spec fn Walk.turns(self, image: Image) -> [Turn] {
  opaque

  claim result.size == @searches.size
  claim every t in 0..result.size { result[t] == turn_at(image, @draft, @searches[t], t) }

  range_list(0, @searches.size).map(t => turn_at(image, @draft, @searches[t], t))
}

spec fn turn_at(image: Image, so_far: Draft, matches: Search, t: Int) -> Turn {
  pattern = if 0 <= t < so_far.order.size { so_far.order[t] } else { 0 }
  Turn {
    pattern,
    fact: so_far.fact_of(image, pattern),
    untried: all_names_of(image, matches.rest(image)),
  }
}

// Whether its parts fit together, and the first few turns are on facts that have names.
spec fn Walk.is_ready(self, image: Image, asked: Question, named_count: Int) -> Bool {
  image.is_sound()
    and @searches.size <= @draft.order.size
    and @draft.has_binders(asked, @searches.size)
    and @draft.is_named(image, named_count)
    and every matches in @searches {
      matches.is_valid(image) and are_named(image, matches.rest(image))
    }
}

proof fn answers_are_fresh(
  image: Image,
  asked: Question,
  settled: [Turn],
  query: Query?,
  turn: Turn,
) {
  require image.is_sound(), 0 <= turn.pattern < asked.goals.size
  require turn.untried == all_names_of(image, search.answers(image, query))
  require every fact: Names {
    turns.may_come(image, asked, settled, turn.pattern, fact)
      == question.matches(image, query, fact)
  }

  claim turns.is_fresh(image, asked, settled, turn)

  found = search.answers(image, query)
  names.answers_are_facts(image, query)
  prove every j in 0..found.size {
    every i in 0..j {
      names.names_of(image, found[i]) != names.names_of(image, found[j])
    }
  } by {
    names.same_names_same_fact(image, found[i], found[j])
  }
}

// If no answer follows the turns before the last, none follows just those that are needed.
proof fn Walk.may_go_back(self, image: Image, asked: Question, kept: Int) {
  last = @searches.size - 1

  require @is_valid(image, asked), 0 <= kept <= last, @searches[last].remaining == 0
  require kept == last or @fruitful < last and @draft.is_enough(asked, last, [], kept)

  all = @turns(image)
  claim turns.are_valid(image, asked, all[..kept], min(@fruitful, kept))
  claim every facts: [Names] {
    turns.will_give(image, asked, all[..kept], facts) == @will_give(image, asked, facts)
  }

  if kept < last {
    turns.running_out(image, asked, all, @fruitful)
    turns.settled_turns_agree(image, asked, all[..last])
    prove every facts: [Names] {
      not (asked.is_answer(image, facts) and follows(facts, all[..kept]))
    } by {
      if asked.is_answer(image, facts) and follows(facts, all[..kept]) {
        @draft.following(image, asked, all[..last], [], kept, facts)
        @draft.splicing(image, asked, all[..last], [], facts)
      }
    }
  }

  turns.going_back(image, asked, all, @fruitful, kept)
}

// An answer that's passed over has the row of one that follows all the turns, which has been
// passed.
proof fn Walk.may_skip(self, image: Image, asked: Question, chosen: [Unknown], kept: Int) {
  require @is_valid(image, asked), asked.has_unknowns(chosen), @fruitful == @searches.size
  require 0 <= kept <= @fruitful, @draft.is_enough(asked, @fruitful, chosen, kept)

  all = @turns(image)
  claim turns.are_valid(image, asked, all[..kept], kept)
  claim every facts: [Names] {
    if asked.is_answer(image, facts)
        and (follows(facts, all[..kept]) or not turns.will_give(image, asked, all[..kept], facts)) {
      @has_passed_row(image, asked, chosen, row_of(facts, chosen))
    }
  }

  turns.passing_over(image, asked, all, kept)
  turns.settled_turns_agree(image, asked, all)
  prove every facts: [Names] {
    if asked.is_answer(image, facts) and follows(facts, all[..kept]) {
      @has_passed_row(image, asked, chosen, row_of(facts, chosen))
    }
  } by {
    @draft.following(image, asked, all, chosen, kept, facts)
    @draft.splicing(image, asked, all, chosen, facts)
  }
}

// So does an answer that has the names needed at one of the turns that are left.
proof fn Walk.may_remember(
  self,
  image: Image,
  asked: Question,
  chosen: [Unknown],
  kept: Int,
  turn: Int,
) {
  require @is_valid(image, asked), asked.has_unknowns(chosen), @fruitful == @searches.size
  require 0 <= kept <= turn <= @fruitful, @draft.is_enough(asked, @fruitful, chosen, kept)
  claim every facts: [Names] {
    if asked.is_answer(image, facts)
        and @draft.has_needed_names(image, asked, turn, chosen, facts) {
      @has_passed_row(image, asked, chosen, row_of(facts, chosen))
    }
  }

  all = @turns(image)
  @may_skip(image, asked, chosen, kept)
  turns.passing_over(image, asked, all, turn)
  turns.settled_turns_agree(image, asked, all[..turn])
  prove every facts: [Names] {
    if asked.is_answer(image, facts)
        and @draft.has_needed_names(image, asked, turn, chosen, facts) {
      @has_passed_row(image, asked, chosen, row_of(facts, chosen))
    }
  } by {
    @draft.splicing(image, asked, all[..turn], chosen, facts)
  }
}

// The answers that are left in the last turn all have the names that are needed there.
proof fn Walk.may_give_up(self, image: Image, asked: Question, chosen: [Unknown]) {
  require @is_valid(image, asked), @searches.size > 0

  last = @searches.size - 1
  before = @turns(image)[..last]
  claim turns.are_valid(image, asked, before, last)
  claim every facts: [Names] {
    if @will_give(image, asked, facts) and not turns.will_give(image, asked, before, facts) {
      @draft.has_needed_names(image, asked, last, chosen, facts)
    }
  }

  // What's passed over follows the turns before the last.
  turns.giving_up(image, asked, @turns(image), @fruitful)
  prove every facts: [Names] {
    if follows(facts, before) { @draft.has_needed_names(image, asked, last, chosen, facts) }
  } by {
    @draft.following(image, asked, before, chosen, last, facts)
  }
}

// Whether a list has each answer that it has given since it was `before`, once.
spec fn Walk.has_given(
  self,
  image: Image,
  asked: Question,
  before: Walk,
  given: [[Names]],
) -> Bool {
  given.all_distinct(facts => facts)
    and (every facts in given {
      before.will_give(image, asked, facts) and not @will_give(image, asked, facts)
    })
    and every facts: [Names] {
      before.will_give(image, asked, facts) == (given.has(facts) or @will_give(image, asked, facts))
    }
}

proof fn Walk.has_counted_all(self, image: Image, asked: Question, before: Walk, given: [[Names]]) {
  require @has_given(image, asked, before, given)
  require every facts: [Names] { not @will_give(image, asked, facts) }
  claim every listing: [[Names]] {
    not before.is_rest(image, asked, listing) or given.size == listing.size
  }

  prove every listing: [[Names]] {
    if before.is_rest(image, asked, listing) { given.size == listing.size }
  } by {
    lists.same_members_once(given, listing)
  }
}

spec fn work(searches: [Search], pattern_count: Int) -> Int {
  claim result >= 0

  last = searches.last() else return 0
  work(searches[..searches.size - 1], pattern_count)
    + last.remaining * work_for_match(pattern_count - searches.size)
    + 1
}

// A match takes a step, and may start a search with as many matches as a Size can count.
spec fn work_for_match(later_patterns: Int) -> Int {
  claim result >= 1

  if later_patterns <= 0 { 1 } else { (1 << 56) * work_for_match(later_patterns - 1) + 2 }
}

proof fn fewer_searches_are_less_work(searches: [Search], pattern_count: Int, kept: Int) {
  require 0 <= kept <= searches.size
  claim work(searches[..kept], pattern_count) + (searches.size - kept)
    <= work(searches, pattern_count)

  if kept < searches.size {
    fewer_searches_are_less_work(searches[..searches.size - 1], pattern_count, kept)
  }
}
