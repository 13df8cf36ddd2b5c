// A walk as a list of turns, and what each kind of step does to the answers that it has yet to
// give. Only proofs use this module.

import ../image { Image }
import ../question { Question }
import ./names { Names }

// A pattern with the fact that it's on, and the matches that it hasn't tried.
pub spec data Turn { pattern: Int, fact: Names, untried: [Names] }

// Whether a combination has the fact that each turn is on.
pub spec fn follows(facts: [Names], turns: [Turn]) -> Bool {
  every turn in turns {
    0 <= turn.pattern < facts.size and facts[turn.pattern] == turn.fact
  }
}

// Whether a combination follows some of the turns, and then has a match that's untried.
pub spec fn is_ahead(facts: [Names], turns: [Turn]) -> Bool {
  opaque

  last = turns.last() else return false
  before = turns[..turns.size - 1]
  is_ahead(facts, before)
    or follows(facts, before)
      and 0 <= last.pattern < facts.size
      and last.untried.has(facts[last.pattern])
}

pub spec fn will_give(image: Image, asked: Question, turns: [Turn], facts: [Names]) -> Bool {
  asked.is_answer(image, facts) and is_ahead(facts, turns)
}

// Whether a fact fits a pattern, and agrees with the turns before it.
pub spec fn may_come(
  image: Image,
  asked: Question,
  before: [Turn],
  pattern: Int,
  fact: Names,
) -> Bool {
  opaque

  asked.allows(image, pattern, fact)
    and every turn in before { asked.agree(pattern, fact, turn.pattern, turn.fact) }
}

spec fn has_good_matches(image: Image, asked: Question, before: [Turn], turn: Turn) -> Bool {
  opaque

  turn.untried.all_distinct(fact => fact)
    and every fact in turn.untried { may_come(image, asked, before, turn.pattern, fact) }
}

spec fn has_good_fact(image: Image, asked: Question, before: [Turn], turn: Turn) -> Bool {
  may_come(image, asked, before, turn.pattern, turn.fact)
    and asked.agree(turn.pattern, turn.fact, turn.pattern, turn.fact)
    and not turn.untried.has(turn.fact)
}

pub spec fn are_settled(image: Image, asked: Question, turns: [Turn]) -> Bool {
  opaque

  last = turns.last() else return true
  before = turns[..turns.size - 1]
  are_settled(image, asked, before)
    and has_good_matches(image, asked, before, last)
    and has_good_fact(image, asked, before, last)
}

// The last turn is only on a fact if that's been fruitful. No answer has been given or passed over
// that follows the first turn that hasn't.
pub spec fn are_valid(image: Image, asked: Question, turns: [Turn], fruitful: Int) -> Bool {
  opaque

  if fruitful == turns.size { return are_settled(image, asked, turns) }
  if not (0 <= fruitful < turns.size) { return false }
  before = turns[..turns.size - 1]
  are_settled(image, asked, before)
    and has_good_matches(image, asked, before, turns[turns.size - 1])
    and (fruitful == before.size or are_all_ahead(image, asked, turns, turns[..fruitful + 1]))
}

spec fn are_all_ahead(image: Image, asked: Question, turns: [Turn], first: [Turn]) -> Bool {
  every facts: [Names] {
    if asked.is_answer(image, facts) and follows(facts, first) { is_ahead(facts, turns) }
  }
}

// Whether the facts of some turns fit their patterns, and all agree.
pub spec fn all_agree(image: Image, asked: Question, turns: [Turn]) -> Bool {
  (every turn in turns { asked.allows(image, turn.pattern, turn.fact) }) and every a in turns {
    every b in turns { asked.agree(a.pattern, a.fact, b.pattern, b.fact) }
  }
}

// Whether a turn has just begun, with each fact that may come once.
pub spec fn is_fresh(image: Image, asked: Question, before: [Turn], turn: Turn) -> Bool {
  0 <= turn.pattern < asked.goals.size
    and turn.untried.all_distinct(fact => fact)
    and (every fact in turn.untried { may_come(image, asked, before, turn.pattern, fact) })
    and every fact: Names {
      if may_come(image, asked, before, turn.pattern, fact) { turn.untried.has(fact) }
    }
}

// Whether `tried` is `turns` once the last has moved on to its next match.
pub spec fn is_next_try(turns: [Turn], tried: [Turn]) -> Bool {
  last = turns.size - 1
  last >= 0
    and tried.size == turns.size
    and tried[..last] == turns[..last]
    and tried[last].pattern == turns[last].pattern
    and [tried[last].fact] + tried[last].untried == turns[last].untried
}

pub proof fn settled_turns_agree(image: Image, asked: Question, turns: [Turn]) {
  require are_settled(image, asked, turns)
  claim all_agree(image, asked, turns)

  if turns.last() is some(last) {
    before = turns[..turns.size - 1]
    settled_turns_agree(image, asked, before)
  }
}

proof fn first_are_settled(image: Image, asked: Question, turns: [Turn], kept: Int) {
  require are_settled(image, asked, turns), 0 <= kept <= turns.size
  claim are_settled(image, asked, turns[..kept])

  if kept < turns.size {
    first_are_settled(image, asked, turns[..turns.size - 1], kept)
  }
}

proof fn followers_are_not_ahead(image: Image, asked: Question, turns: [Turn], facts: [Names]) {
  require are_settled(image, asked, turns)
  claim not (follows(facts, turns) and is_ahead(facts, turns))

  if turns.size > 0 {
    followers_are_not_ahead(image, asked, turns[..turns.size - 1], facts)
  }
}

proof fn dropping_turns(turns: [Turn], kept: Int, facts: [Names]) {
  require 0 <= kept <= turns.size
  claim if is_ahead(facts, turns[..kept]) { is_ahead(facts, turns) }
  claim if is_ahead(facts, turns) {
    is_ahead(facts, turns[..kept]) or follows(facts, turns[..kept])
  }

  if kept < turns.size { dropping_turns(turns[..turns.size - 1], kept, facts) }
}

// Trying a match takes just the combinations that follow it out of those that are ahead.
proof fn trying(image: Image, asked: Question, turns: [Turn], fruitful: Int, tried: [Turn]) {
  require are_valid(image, asked, turns, fruitful), is_next_try(turns, tried)

  last = tried[tried.size - 1]
  before = tried[..tried.size - 1]
  claim are_settled(image, asked, before) and has_good_matches(image, asked, before, last)
  claim are_settled(image, asked, tried)
    == asked.agree(last.pattern, last.fact, last.pattern, last.fact)
  claim every facts: [Names] {
    is_ahead(facts, turns) == (is_ahead(facts, tried) or follows(facts, tried))
  }
}

// A match may be rejected if it's in no answer, as one with two names for an unknown isn't.
pub proof fn rejecting(image: Image, asked: Question, turns: [Turn], fruitful: Int, tried: [Turn]) {
  require are_valid(image, asked, turns, fruitful), is_next_try(turns, tried)

  last = tried[tried.size - 1]

  require not asked.agree(last.pattern, last.fact, last.pattern, last.fact)
    or has_no_answer(image, asked, tried)

  claim are_valid(image, asked, tried, min(fruitful, tried.size - 1))
  claim every facts: [Names] {
    will_give(image, asked, tried, facts) == will_give(image, asked, turns, facts)
  }
}

// Otherwise the turns are settled, and just the answers that follow them are no longer ahead.
pub proof fn accepting(image: Image, asked: Question, turns: [Turn], fruitful: Int, tried: [Turn]) {
  require are_valid(image, asked, turns, fruitful), is_next_try(turns, tried)

  last = tried[tried.size - 1]

  require asked.agree(last.pattern, last.fact, last.pattern, last.fact)

  claim are_settled(image, asked, tried) and are_valid(image, asked, tried, tried.size)
  claim every facts: [Names] {
    is_ahead(facts, turns) == (is_ahead(facts, tried) or follows(facts, tried))
  }

  claim every facts: [Names] { not (is_ahead(facts, tried) and follows(facts, tried)) }

  trying(image, asked, turns, fruitful, tried)
  prove every facts: [Names] { not (is_ahead(facts, tried) and follows(facts, tried)) } by {
    followers_are_not_ahead(image, asked, tried, facts)
  }
}

pub proof fn starting(image: Image, asked: Question, turns: [Turn]) {
  require turns.size == 1, is_fresh(image, asked, [], turns[0])
  claim are_valid(image, asked, turns, 0)
  claim every facts: [Names] {
    will_give(image, asked, turns, facts) == asked.is_answer(image, facts)
  }
}

pub proof fn going_on(
  image: Image,
  asked: Question,
  turns: [Turn],
  fruitful: Int,
  tried: [Turn],
  fresh: Turn,
) {
  require are_valid(image, asked, turns, fruitful), is_next_try(turns, tried)
  require are_settled(image, asked, tried), is_fresh(image, asked, tried, fresh)
  claim are_valid(image, asked, tried + [fresh], min(fruitful, tried.size - 1))
  claim every facts: [Names] {
    will_give(image, asked, tried + [fresh], facts) == will_give(image, asked, turns, facts)
  }

  trying(image, asked, turns, fruitful, tried)
}

// When the last turn has no matches left, and the one before it wasn't fruitful, no answer follows
// the turns before it.
pub proof fn running_out(image: Image, asked: Question, turns: [Turn], fruitful: Int) {
  require are_valid(image, asked, turns, fruitful),
    turns.size > 0,
    turns[turns.size - 1].untried == []

  before = turns[..turns.size - 1]
  claim are_settled(image, asked, before)
  claim every facts: [Names] { is_ahead(facts, turns) == is_ahead(facts, before) }
  claim if fruitful < before.size { has_no_answer(image, asked, before) }

  prove every facts: [Names] { not (is_ahead(facts, before) and follows(facts, before)) } by {
    followers_are_not_ahead(image, asked, before, facts)
  }
}

pub spec fn has_no_answer(image: Image, asked: Question, turns: [Turn]) -> Bool {
  every facts: [Names] {
    not (asked.is_answer(image, facts) and follows(facts, turns))
  }
}

// It may then go back any number of turns, if no answer follows those that it keeps.
pub proof fn going_back(image: Image, asked: Question, turns: [Turn], fruitful: Int, kept: Int) {
  require are_valid(image, asked, turns, fruitful), 0 <= kept < turns.size
  require turns[turns.size - 1].untried == []
  require kept == turns.size - 1 or has_no_answer(image, asked, turns[..kept])
  claim are_valid(image, asked, turns[..kept], min(fruitful, kept))
  claim every facts: [Names] {
    will_give(image, asked, turns[..kept], facts) == will_give(image, asked, turns, facts)
  }

  first_are_settled(image, asked, turns[..turns.size - 1], kept)
  prove every facts: [Names] {
    will_give(image, asked, turns[..kept], facts) == will_give(image, asked, turns, facts)
  } by {
    dropping_turns(turns, kept, facts)
  }
}

// Dropping fruitful turns passes over answers, but only ones that follow the turns that are kept.
pub proof fn passing_over(image: Image, asked: Question, turns: [Turn], kept: Int) {
  require are_valid(image, asked, turns, turns.size), 0 <= kept <= turns.size
  claim are_settled(image, asked, turns) and are_valid(image, asked, turns[..kept], kept)
  claim every facts: [Names] { not (is_ahead(facts, turns) and follows(facts, turns)) }
  claim every facts: [Names] {
    if is_ahead(facts, turns) {
      is_ahead(facts, turns[..kept]) or follows(facts, turns[..kept])
    }
  }

  // Each turn has already taken its own fact out of its untried ones.
  prove every facts: [Names] { not (is_ahead(facts, turns) and follows(facts, turns)) } by {
    followers_are_not_ahead(image, asked, turns, facts)
  }
}

// Dropping the last turn passes over answers too, but only ones that follow the turns before it.
pub proof fn giving_up(image: Image, asked: Question, turns: [Turn], fruitful: Int) {
  require are_valid(image, asked, turns, fruitful), turns.size > 0

  before = turns[..turns.size - 1]
  claim are_valid(image, asked, before, before.size)
  claim every facts: [Names] {
    if is_ahead(facts, turns) { is_ahead(facts, before) or follows(facts, before) }
  }
}
