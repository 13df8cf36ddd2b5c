// Why a draft's queries find just the facts that agree with those before them.

part of draft

pub spec fn Draft.turn_of(self, pattern: Int) -> Int {
  if 0 <= pattern < @turns.size { @turns[pattern] } else { @turns.size }
}

// The fact that a pattern was last given.
pub spec fn Draft.fact_of(self, image: Image, pattern: Int) -> Names {
  names_of(image, if 0 <= pattern < @facts.size { @facts[pattern] } else { triples.zero })
}

spec fn Draft.name_at(self, image: Image, spot: Spot) -> [u8] {
  @fact_of(image, spot.pattern).part(spot.role)
}

spec fn Draft.binder_of(self, unknown: Unknown) -> Spot {
  if unknown.pattern < @binders.size {
    @binders[unknown.pattern][Int(unknown.role)]
  } else {
    unknown
  }
}

spec fn Draft.binding_turn(self, unknown: Unknown) -> Int { @turn_of(@binder_of(unknown).pattern) }

// Whether the facts of the first few turns have names.
pub spec fn Draft.is_named(self, image: Image, turn_count: Int) -> Bool {
  every pattern in 0..@facts.size {
    @turns[pattern] >= turn_count or image.counts().has(@facts[pattern])
  }
}

// Whether each binder has its unknown, and is the first to have it if any of the first turns does.
pub spec fn Draft.has_binders(self, asked: Question, turn_count: Int) -> Bool {
  asked.is_valid() and asked.goals.size == @order.size and every pattern in 0..@order.size {
    every role: Role {
      if asked.unknown(pattern, role) is some(unknown) {
        asked.unknown(@binder_of(unknown).pattern, @binder_of(unknown).role) == unknown
          and (@turns[pattern] >= turn_count or @binding_turn(unknown) <= @turns[pattern])
      }
    }
  }
}

// Whether the unknowns in a pattern's first few roles are bound by its turn.
spec fn Draft.binds(self, asked: Question, pattern: Int, role_count: Int) -> Bool {
  every role: Role {
    if Int(role) < role_count and asked.unknown(pattern, role) is some(unknown) {
      @binding_turn(unknown) <= @turn_of(pattern)
    }
  }
}

// Whether a fact's first few roles have the names that were bound before a turn.
spec fn Draft.has_bound_names(
  self,
  image: Image,
  asked: Question,
  turn: Int,
  pattern: Int,
  fact: Names,
  role_count: Int,
) -> Bool {
  (role_count < 1 or @has_bound_name(image, asked.unknown(pattern, :subject), turn, fact.subject))
    and (role_count < 2
      or @has_bound_name(image, asked.unknown(pattern, :relation), turn, fact.relation))
    and (role_count < 3
      or @has_bound_name(image, asked.unknown(pattern, :object), turn, fact.object))
}

spec fn Draft.has_bound_name(self, image: Image, part: Unknown?, turn: Int, name: [u8]) -> Bool {
  unknown = part else return true
  @binding_turn(unknown) >= turn or name == @name_at(image, @binder_of(unknown))
}

// Whether the first `kept` turns bind all that's chosen or still to come, of what's bound at
// `turn`.
pub spec fn Draft.is_enough(
  self,
  asked: Question,
  turn: Int,
  chosen: [Unknown],
  kept: Int,
) -> Bool {
  @binds_chosen(turn, chosen, kept) and every pattern in 0..@order.size {
    @turns[pattern] < turn or @binds_pattern(asked, turn, pattern, kept)
  }
}

spec fn Draft.binds_chosen(self, turn: Int, chosen: [Unknown], kept: Int) -> Bool {
  every unknown in chosen { not (kept <= @binding_turn(unknown) < turn) }
}

spec fn Draft.binds_pattern(self, asked: Question, turn: Int, pattern: Int, kept: Int) -> Bool {
  every role: Role {
    if asked.unknown(pattern, role) is some(unknown) { not (kept <= @binding_turn(unknown) < turn) }
  }
}

// Filling in a blank part with a name's number keeps just the matches that have that name.
proof fn filling_in(image: Image, query: Query?, role: Role, name: [u8], number: u32?) {
  require image.is_sound(), naming.is_number_of(image, role, name, number), is_blank(query, role)
  claim every fact: Names {
    matches(image, filled_in(query, role, number), fact)
      == (matches(image, query, fact) and fact.part(role) == name)
  }

  filled = filled_in(query, role, number)
  names.answers_are_facts(image, query)
  names.answers_are_facts(image, filled)
  (before, after) = (search.answers(image, query), search.answers(image, filled))
  prove every i in 0..after.size {
    before.has(after[i]) and names_of(image, after[i]).part(role) == name
  } by {
    prove after.has(after[i])
  }

  prove every i in 0..before.size {
    names_of(image, before[i]).part(role) != name or after.has(before[i])
  } by {
    prove before.has(before[i])
  }
}
