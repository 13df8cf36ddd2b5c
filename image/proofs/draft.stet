// Why a draft's queries find just the facts that agree with those before them.

part of draft

pub spec fn Draft.turn_of(self, pattern: Int) -> Int {
  if 0 <= pattern < @turns.size { @turns[pattern] } else { @turns.size }
}

// The fact that a pattern was last given.
pub spec fn Draft.fact_of(self, image: Image, pattern: Int) -> Names {
  names_of(image, if 0 <= pattern < @facts.size { @facts[pattern] } else { triples.zero })
}

spec fn Draft.name_at(self, image: Image, spot: Spot) -> [u8] {
  @fact_of(image, spot.pattern).part(spot.role)
}

spec fn Draft.binder_of(self, unknown: Unknown) -> Spot {
  if unknown.pattern < @binders.size {
    @binders[unknown.pattern][Int(unknown.role)]
  } else {
    unknown
  }
}

spec fn Draft.binding_turn(self, unknown: Unknown) -> Int { @turn_of(@binder_of(unknown).pattern) }

// Whether the facts of the first few turns have names.
pub spec fn Draft.is_named(self, image: Image, turn_count: Int) -> Bool {
  every pattern in 0..@facts.size {
    @turns[pattern] >= turn_count or image.counts().has(@facts[pattern])
  }
}

// Whether each binder has its unknown, and is the first to have it if any of the first turns does.
pub spec fn Draft.has_binders(self, asked: Question, turn_count: Int) -> Bool {
  asked.is_valid() and asked.goals.size == @order.size and every pattern in 0..@order.size {
    every role: Role {
      if asked.unknown(pattern, role) is some(unknown) {
        asked.unknown(@binder_of(unknown).pattern, @binder_of(unknown).role) == unknown
          and (@turns[pattern] >= turn_count or @binding_turn(unknown) <= @turns[pattern])
      }
    }
  }
}

// Whether the unknowns in a pattern's first few roles are bound by its turn.
spec fn Draft.binds(self, asked: Question, pattern: Int, role_count: Int) -> Bool {
  every role: Role {
    if Int(role) < role_count and asked.unknown(pattern, role) is some(unknown) {
      @binding_turn(unknown) <= @turn_of(pattern)
    }
  }
}

// Whether a fact's first few roles have the names that were bound before a turn.
spec fn Draft.has_bound_names(
  self,
  image: Image,
  asked: Question,
  turn: Int,
  pattern: Int,
  fact: Names,
  role_count: Int,
) -> Bool {
  (role_count < 1 or @has_bound_name(image, asked.unknown(pattern, :subject), turn, fact.subject))
    and (role_count < 2
      or @has_bound_name(image, asked.unknown(pattern, :relation), turn, fact.relation))
    and (role_count < 3
      or @has_bound_name(image, asked.unknown(pattern, :object), turn, fact.object))
}

spec fn Draft.has_bound_name(self, image: Image, part: Unknown?, turn: Int, name: [u8]) -> Bool {
  unknown = part else return true
  @binding_turn(unknown) >= turn or name == @name_at(image, @binder_of(unknown))
}

// Whether the first `kept` turns bind all that's chosen or still to come, of what's bound at
// `turn`.
pub spec fn Draft.is_enough(
  self,
  asked: Question,
  turn: Int,
  chosen: [Unknown],
  kept: Int,
) -> Bool {
  @binds_chosen(turn, chosen, kept) and every pattern in 0..@order.size {
    @turns[pattern] < turn or @binds_pattern(asked, turn, pattern, kept)
  }
}

spec fn Draft.binds_chosen(self, turn: Int, chosen: [Unknown], kept: Int) -> Bool {
  every unknown in chosen { not (kept <= @binding_turn(unknown) < turn) }
}

spec fn Draft.binds_pattern(self, asked: Question, turn: Int, pattern: Int, kept: Int) -> Bool {
  every role: Role {
    if asked.unknown(pattern, role) is some(unknown) { not (kept <= @binding_turn(unknown) < turn) }
  }
}

// Whether a combination has the draft's name for an unknown, if that's bound before a turn.
spec fn Draft.keeps_name(self, image: Image, turn: Int, part: Unknown?, facts: [Names]) -> Bool {
  opaque

  unknown = part else return true
  @has_bound_name(image, unknown, turn, question.name_at(facts, @binder_of(unknown)))
}

spec fn Draft.keeps_chosen(
  self,
  image: Image,
  turn: Int,
  chosen: [Unknown],
  facts: [Names],
) -> Bool {
  every unknown in chosen { @keeps_name(image, turn, unknown, facts) }
}

// The same for the unknowns of those of the first few patterns that are still to come.
spec fn Draft.keeps_patterns(
  self,
  image: Image,
  asked: Question,
  turn: Int,
  pattern_count: Int,
  facts: [Names],
) -> Bool {
  every pattern in 0..pattern_count {
    @turn_of(pattern) < turn
      or @keeps_name(image, turn, asked.unknown(pattern, :subject), facts)
        and @keeps_name(image, turn, asked.unknown(pattern, :relation), facts)
        and @keeps_name(image, turn, asked.unknown(pattern, :object), facts)
  }
}

// Whether a combination has the names that were bound before a turn, and are chosen or to come.
pub spec fn Draft.has_needed_names(
  self,
  image: Image,
  asked: Question,
  turn: Int,
  chosen: [Unknown],
  facts: [Names],
) -> Bool {
  opaque

  @keeps_chosen(image, turn, chosen, facts)
    and @keeps_patterns(image, asked, turn, asked.goals.size, facts)
}

// A combination that follows the needed turns has the needed names.
pub proof fn Draft.following(
  self,
  image: Image,
  asked: Question,
  settled: [Turn],
  chosen: [Unknown],
  kept: Int,
  facts: [Names],
) {
  require asked.goals.size == @order.size, @is_on(image, settled), 0 <= kept <= settled.size
  require kept == settled.size or @is_enough(asked, settled.size, chosen, kept)
  require follows(facts, settled[..kept])
  claim @has_needed_names(image, asked, settled.size, chosen, facts)

  prove every unknown: Unknown {
    kept <= @binding_turn(unknown) < settled.size
      or @keeps_name(image, settled.size, unknown, facts)
  }
}

// Filling in a blank part with a name's number keeps just the matches that have that name.
proof fn filling_in(image: Image, query: Query?, role: Role, name: [u8], number: u32?) {
  require image.is_sound(), naming.is_number_of(image, role, name, number), is_blank(query, role)
  claim every fact: Names {
    matches(image, filled_in(query, role, number), fact)
      == (matches(image, query, fact) and fact.part(role) == name)
  }

  filled = filled_in(query, role, number)
  names.answers_are_facts(image, query)
  names.answers_are_facts(image, filled)
  (before, after) = (search.answers(image, query), search.answers(image, filled))
  prove every i in 0..after.size {
    before.has(after[i]) and names_of(image, after[i]).part(role) == name
  } by {
    prove after.has(after[i])
  }

  prove every i in 0..before.size {
    names_of(image, before[i]).part(role) != name or after.has(before[i])
  } by {
    prove before.has(before[i])
  }
}

// Whether some turns have a draft's first patterns, and are on their facts.
pub spec fn Draft.is_on(self, image: Image, first: [Turn]) -> Bool {
  first.size <= @order.size and every t in 0..first.size {
    first[t].pattern == @order[t] and first[t].fact == @fact_of(image, @order[t])
  }
}

// A fact that has the bound names agrees with every settled one, and the other way around.
pub proof fn Draft.binders_stand_for_all(
  self,
  image: Image,
  asked: Question,
  settled: [Turn],
  pattern: Int,
  fact: Names,
) {
  require @has_binders(asked, settled.size),
    @is_on(image, settled),
    all_agree(image, asked, settled)
  claim may_come(image, asked, settled, pattern, fact)
    == (asked.allows(image, pattern, fact)
      and @has_bound_names(image, asked, settled.size, pattern, fact, 3))

  if @has_bound_names(image, asked, settled.size, pattern, fact, 3) {
    prove every t in 0..settled.size {
      asked.agree(pattern, fact, settled[t].pattern, settled[t].fact)
    } by {
      @has_bound_names_at(image, asked, settled, settled[t].pattern)
    }
  } else if may_come(image, asked, settled, pattern, fact) {
    prove every role: Role {
      @has_bound_name(image, asked.unknown(pattern, role), settled.size, fact.part(role))
    } by {
      if asked.unknown(pattern, role) is some(unknown) and @binding_turn(unknown) < settled.size {
        binding = settled[@binding_turn(unknown)]
        prove asked.agree(pattern, fact, binding.pattern, binding.fact)
      }
    }
  }
}

proof fn Draft.has_bound_names_at(
  self,
  image: Image,
  asked: Question,
  settled: [Turn],
  pattern: Int,
) {
  require @has_binders(asked, settled.size),
    @is_on(image, settled),
    all_agree(image, asked, settled)
  require 0 <= pattern < @order.size, @turns[pattern] < settled.size
  claim every role: Role {
    if asked.unknown(pattern, role) is some(unknown) {
      @binding_turn(unknown) < settled.size
        and @fact_of(image, pattern).part(role) == @name_at(image, @binder_of(unknown))
    }
  }

  own = settled[@turns[pattern]]
  prove every role: Role {
    if asked.unknown(pattern, role) is some(unknown) {
      @fact_of(image, pattern).part(role) == @name_at(image, @binder_of(unknown))
    }
  } by {
    if asked.unknown(pattern, role) is some(unknown) {
      binding = settled[@binding_turn(unknown)]
      prove asked.agree(own.pattern, own.fact, binding.pattern, binding.fact)
    }
  }
}

// Once every pattern is settled, the draft is an answer, and no other follows its turns.
pub proof fn Draft.is_complete(self, image: Image, asked: Question, settled: [Turn]) {
  require settled.size == @order.size == asked.goals.size
  require @is_on(image, settled), all_agree(image, asked, settled)

  own = names.all_names_of(image, @facts)
  claim asked.is_answer(image, own)
  claim every facts: [Names] {
    (asked.is_answer(image, facts) and follows(facts, settled)) == (facts == own)
  }

  prove every pattern in 0..own.size {
    settled[@turns[pattern]].pattern == pattern and settled[@turns[pattern]].fact == own[pattern]
  }
}

// A combination with the draft's facts in place of its own, for the patterns before a turn.
pub spec fn Draft.spliced_into(self, image: Image, facts: [Names], turn: Int) -> [Names] {
  opaque

  claim result.size == facts.size
  claim every i in 0..facts.size {
    result[i] == if @turn_of(i) < turn { @fact_of(image, i) } else { facts[i] }
  }

  range_list(0, facts.size).map(i => if @turn_of(i) < turn { @fact_of(image, i) } else { facts[i] })
}

// This is why turns may be passed over. An answer that has the needed names is still one with the
// facts of all the settled turns, and gives the chosen unknowns the same names.
pub proof fn Draft.splicing(
  self,
  image: Image,
  asked: Question,
  settled: [Turn],
  chosen: [Unknown],
  facts: [Names],
) {
  require @has_binders(asked, settled.size),
    @is_on(image, settled),
    all_agree(image, asked, settled)
  require asked.has_unknowns(chosen), asked.is_answer(image, facts)
  require @has_needed_names(image, asked, settled.size, chosen, facts)

  spliced = @spliced_into(image, facts, settled.size)
  claim asked.is_answer(image, spliced) and follows(spliced, settled)
  claim question.row_of(spliced, chosen) == question.row_of(facts, chosen)

  unfold asked.is_answer(image, facts)
  prove every i in 0..facts.size { asked.allows(image, i, spliced[i]) }

  prove every i in 0..facts.size {
    every j in 0..facts.size { asked.agree(i, spliced[i], j, spliced[j]) }
  } by {
    // A settled pattern shares only needed unknowns with one that's to come.
    if (@turns[i] < settled.size) != (@turns[j] < settled.size) {
      early = if @turns[i] < settled.size { i } else { j }
      @keeps_needed_names(image, asked, settled, facts, early)
    }
  }

  prove every unknown in chosen {
    spliced[unknown.pattern].part(unknown.role) == facts[unknown.pattern].part(unknown.role)
  } by {
    if @turns[unknown.pattern] < settled.size {
      @keeps_needed_names(image, asked, settled, facts, unknown.pattern)
    }
  }
}

proof fn Draft.keeps_needed_names(
  self,
  image: Image,
  asked: Question,
  settled: [Turn],
  facts: [Names],
  pattern: Int,
) {
  require @has_binders(asked, settled.size),
    @is_on(image, settled),
    all_agree(image, asked, settled)
  require asked.is_answer(image, facts), 0 <= pattern < @order.size, @turns[pattern] < settled.size
  claim facts.size == @order.size and every role: Role {
    if asked.unknown(pattern, role) is some(unknown)
        and @keeps_name(image, settled.size, unknown, facts) {
      @fact_of(image, pattern).part(role) == facts[pattern].part(role)
    }
  }

  @has_bound_names_at(image, asked, settled, pattern)
  prove every role: Role {
    if asked.unknown(pattern, role) is some(unknown) {
      facts[pattern].part(role) == question.name_at(facts, @binder_of(unknown))
    }
  } by {
    if asked.unknown(pattern, role) is some(unknown) {
      asked.has_one_name(image, facts, pattern, role, @binder_of(unknown))
    }
  }
}
