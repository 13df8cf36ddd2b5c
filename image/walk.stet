// Goes through a question's answers, as nested loops would. There's a search for each pattern that
// has been taken up. They're kept in a list, so a question may be of any length.
//
// `ask` just advances a walk. Choosing takes it a step at a time, in row_finder.stet.

part proofs/walk

import ./draft { Draft }
import ./guide { Direct, Guide }
import ./image { Image }
import ./naming { Query }
import ./planner { Planner }
import ./proofs/lists
import ./proofs/names { Names, all_names_of, are_named }
import ./proofs/turns { Turn, all_agree, follows }
import ./question { Question }
import ./search { Search }

pub type Walk {
  pub readonly draft: Draft,
  // The matches that each turn hasn't tried yet.
  searches: List<Search>,
  // How many of the first turns have facts that were in the last answer, or in any that was
  // skipped.
  pub readonly fruitful: Size,
  pub readonly plan: Planner,
}

// What a step did. A match is rejected if it can be in no answer.
pub type Step = went_back | rejected_match | began_turn | found_answer

// Whether a valid walk has yet to give an answer.
pub spec fn Walk.will_give(self, image: Image, asked: Question, facts: [Names]) -> Bool {
  turns.will_give(image, asked, @turns(image), facts)
}

// Whether a list has each answer that's yet to come once, and nothing else.
pub spec fn Walk.is_rest(self, image: Image, asked: Question, rest: [[Names]]) -> Bool {
  rest.all_distinct(facts => facts)
    and every facts: [Names] { rest.has(facts) == @will_give(image, asked, facts) }
}

// The answer that it has just moved on to.
pub spec fn Walk.answer(self, image: Image) -> [Names] { all_names_of(image, @draft.facts) }

// Whether it has just moved on from `before` to one of that one's answers, and has all the others.
pub spec fn Walk.has_given_one(self, image: Image, asked: Question, before: Walk) -> Bool {
  are_named(image, @draft.facts)
    and before.will_give(image, asked, @answer(image))
    and every facts: [Names] {
      @will_give(image, asked, facts)
        == (before.will_give(image, asked, facts) and facts != @answer(image))
    }
}

pub spec fn Walk.has_same_answers(self, image: Image, asked: Question, before: Walk) -> Bool {
  every facts: [Names] {
    @will_give(image, asked, facts) == before.will_give(image, asked, facts)
  }
}

pub spec fn Walk.is_valid(self, image: Image, asked: Question) -> Bool {
  @is_ready(image, asked, max(@searches.size - 1, @fruitful))
    and turns.are_valid(image, asked, @turns(image), @fruitful)
    and @fruitful <= @searches.size
}

// An upper limit on the steps that are left, whatever the image holds.
pub spec fn Walk.work_left(self) -> Int { work(@searches, @draft.order.size) }

pub fn Walk.new(image: Image, asked: Question, take plan: Planner) -> Walk {
  claim result.starts_from() == asked.rarest()
  claim if image.is_sound() and asked.is_valid() {
    result.is_valid(image, asked) and every facts: [Names] {
      result.will_give(image, asked, facts) == asked.is_answer(image, facts)
    }
  }

  var walk = Walk {
    draft: Draft.new(asked.goals.size, plan.order),
    searches: [],
    fruitful: 0,
    plan,
  }

  walk.take_up(image, asked, asked.rarest())
  proof if image.is_sound() and asked.is_valid() { turns.starting(image, asked, walk.turns(image)) }
  walk
}

pub fn Walk.starts_from(self) -> Size { @draft.order[0] }
pub inline fn Walk.turn_count(self) -> Size { @searches.size }
pub inline fn Walk.is_finished(self) -> Bool { @searches.is_empty() }

// Returns how many matches the last turn hasn't tried.
pub inline fn Walk.untried_count(self) -> Size { @searches[@searches.size - 1].remaining }

// Whether the facts that its turns are on may have been in answers, and are in none that's to come.
pub inline fn Walk.has_used_up_facts(self) -> Bool { @fruitful == @searches.size }

// Moves on to the next answer, which is then the draft's facts. Returns false if there are no more.
pub fn Walk.advance(edit self, image: Image, asked: Question) -> Bool {
  spec is_valid = (old self).is_valid(image, asked)
  claim if is_valid { @is_valid(image, asked) }
  claim if is_valid and result { @has_given_one(image, asked, old self) }
  claim if is_valid and not result {
    @has_same_answers(image, asked, old self)
      and every facts: [Names] { not @will_give(image, asked, facts) }
  }

  claim if result { @work_left() < (old self).work_left() }

  while not @is_finished() {
    decreases @work_left()
    invariant @work_left() <= (old self).work_left()
    invariant if is_valid {
      @is_valid(image, asked) and @has_same_answers(image, asked, old self)
    }

    if @step(image, asked, Direct {}) is :found_answer { return true }
  }

  false
}

// Returns how many answers are left.
pub fn Walk.count(self, image: Image, asked: Question) -> Int {
  claim if @is_valid(image, asked) {
    every listing: [[Names]] {
      not @is_rest(image, asked, listing) or result == listing.size
    }
  }

  var rest = copy self, total = 0
  spec var counted: [[Names]] = []
  while rest.advance(image, asked) {
    decreases rest.work_left()
    invariant if @is_valid(image, asked) {
      rest.is_valid(image, asked) and rest.has_given(image, asked, self, counted)
    }

    spec counted = counted + [rest.answer(image)]
    total += 1
  }

  proof if @is_valid(image, asked) { rest.has_counted_all(image, asked, self, counted) }
  total
}

// Tries the last turn's next match, or goes back if it has none.
pub fn Walk.step(edit self, image: Image, asked: Question, steering: any Guide) -> Step {
  spec is_valid = (old self).is_valid(image, asked) and steering.keeps_answers(image, asked)
  claim if is_valid { @is_valid(image, asked) }
  claim if is_valid and result is :found_answer { @has_given_one(image, asked, old self) }
  claim if is_valid and result is not :found_answer { @has_same_answers(image, asked, old self) }
  claim @work_left() < (old self).work_left()

  turn = @searches.size - 1
  if @searches[turn].remaining == 0 {
    // If the facts so far led to no answer, only a change that the later patterns see can help.
    kept = if @fruitful < turn { @draft.needed_turns(asked, turn, []) } else { turn }
    proof if is_valid { @may_go_back(image, asked, kept) }
    @go_back(kept)
    return :went_back
  }

  spec before = @turns(image)
  spec fruitful = @fruitful
  is_consistent = @try_next(image, asked)
  spec tried = @turns(image)
  pattern = @draft.order[turn]
  if not (is_consistent and steering.may_use(image, asked, pattern, @draft.facts[pattern])) {
    proof if is_valid { turns.rejecting(image, asked, before, fruitful, tried) }
    return :rejected_match
  }

  proof if is_valid {
    turns.accepting(image, asked, before, fruitful, tried)
    turns.settled_turns_agree(image, asked, tried)
  }

  if turn + 1 == asked.goals.size {
    proof if is_valid { @draft.is_complete(image, asked, tried) }
    @fruitful = turn + 1
    prove @turns(image) == tried
    return :found_answer
  }

  @take_up(image, asked, steering.pick(edit @plan, image, asked, @draft, turn + 1))
  proof if is_valid {
    turns.going_on(image, asked, before, fruitful, tried, @turns(image)[turn + 1])
  }

  :began_turn
}

// Puts the last turn's next match in the draft. Returns false if it has two names for an unknown.
inline fn Walk.try_next(edit self, image: Image, asked: Question) -> Bool {
  spec last = old @searches.size - 1
  claim @searches.size == last + 1 and last >= 0 and @fruitful == min(old @fruitful, last)
  claim @draft.order == old @draft.order
  claim @work_left() + work_for_match(@draft.order.size - @searches.size) == (old self).work_left()
  claim if (old self).is_valid(image, asked) {
    tried = @turns(image)[last]
    @is_ready(image, asked, @searches.size)
      and turns.is_next_try((old self).turns(image), @turns(image))
      and result == asked.agree(tried.pattern, tried.fact, tried.pattern, tried.fact)
  }

  turn = @searches.size - 1
  @fruitful = min(@fruitful, turn)
  fact = @searches[turn].pop(image)
  @draft.put(@draft.order[turn], fact)
  asked.is_consistent(image, @draft.order[turn], fact)
}

// Keeps just the first few turns, and skips any answers that are left with the facts that they're
// on.
pub inline fn Walk.skip_to(edit self, turn_count: Size) {
  proved require turn_count <= @turn_count()
  claim @work_left() <= (old self).work_left() and identical(@draft, old @draft)
  claim every image: Image {
    every asked: Question {
      if (old self).is_valid(image, asked)
          and (turn_count < (old self).turn_count() or (old self).has_used_up_facts())
          and turns.are_valid(image, asked, (old self).turns(image)[..turn_count], turn_count) {
        @is_valid(image, asked)
      }
    }
  }

  claim every image: Image { @turns(image) == (old self).turns(image)[..turn_count] }

  @go_back(turn_count)
  @fruitful = turn_count
}

fn Walk.go_back(edit self, turn_count: Size) {
  proved require turn_count <= @searches.size
  claim @work_left() + (old @searches.size - turn_count) <= (old self).work_left()
  claim identical(@draft, old @draft)
    and @searches.size == turn_count
    and @fruitful == min(old @fruitful, turn_count)
  claim identical(@searches, (old @searches)[..turn_count])
  claim every image: Image { @turns(image) == (old self).turns(image)[..turn_count] }

  proof fewer_searches_are_less_work(@searches, @draft.order.size, turn_count)
  @searches.truncate(turn_count)
  @fruitful = min(@fruitful, turn_count)
}

fn Walk.take_up(edit self, image: Image, asked: Question, pattern: Size) {
  spec settled = (old self).turns(image)
  spec applies =
    (old self).is_ready(image, asked, settled.size) and all_agree(image, asked, settled)
  claim @fruitful == old @fruitful and @draft.order.size == old @draft.order.size
  claim @searches.size == settled.size + 1 and @searches.size <= @draft.order.size
  claim identical(@searches[..settled.size], old @searches)
    and @draft.order[settled.size] == pattern
  claim @work_left() < (old self).work_left() + work_for_match(@draft.order.size - settled.size)
  claim if applies {
    @is_ready(image, asked, settled.size)
      and @turns(image)[..settled.size] == settled
      and turns.is_fresh(image, asked, settled, @turns(image)[settled.size])
  }

  turn = @searches.size
  @draft.take_up(asked, pattern, turn)
  prove if applies {
    @draft.is_named(image, turn)
      and @draft.is_on(image, settled)
      and @draft.has_binders(asked, turn)
  }

  query = @draft.query(image, asked, pattern, turn)
  proof if applies {
    names.answers_are_facts(image, query)
    prove every fact: Names {
      turns.may_come(image, asked, settled, pattern, fact) == question.matches(image, query, fact)
    } by {
      @draft.binders_stand_for_all(image, asked, settled, pattern, fact)
    }
  }

  @searches.push(search.start(image, query))
  proof if applies {
    answers_are_fresh(image, asked, settled, query, @turns(image)[turn])
  }
}
