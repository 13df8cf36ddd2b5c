// What a question means once it's numbered, and why that's what the caller wrote.

part of question

// Whether a search for a query finds a fact.
pub spec fn matches(image: Image, query: Query?, fact: Names) -> Bool {
  opaque

  all_names_of(image, search.answers(image, query)).has(fact)
}

// The unknown at a part of a pattern, for any numbers.
pub spec fn Question.unknown(self, pattern: Int, role: Role) -> Unknown? {
  if 0 <= pattern < @goals.size { @goals[pattern].unknowns[Int(role)] } else { none }
}

pub spec fn is_blank(wanted: Query?, role: Role) -> Bool {
  query = wanted else return true
  match role {
    :subject => query.subject is none
    :relation => query.relation is none
    :object => query.object is none
  }
}

// Whether each unknown is at the spot that it's known by, and is a blank in the queries.
pub spec fn Question.is_valid(self) -> Bool {
  every pattern in 0..@goals.size {
    every role: Role {
      if @unknown(pattern, role) is some(unknown) {
        @has_unknown(unknown) and is_blank(@goals[pattern].query, role)
      }
    }
  }
}

pub spec fn Question.has_unknown(self, unknown: Unknown) -> Bool {
  @unknown(unknown.pattern, unknown.role) == unknown
}

pub spec fn Question.has_unknowns(self, chosen: [Unknown]) -> Bool {
  every unknown in chosen { @has_unknown(unknown) }
}

// Whether the facts of two patterns have the same name for each unknown that they share.
pub spec fn Question.agree(self, a: Int, a_fact: Names, b: Int, b_fact: Names) -> Bool {
  opaque

  every a_role: Role {
    every b_role: Role {
      if @unknown(a, a_role) is some(unknown) and @unknown(b, b_role) == unknown {
        a_fact.part(a_role) == b_fact.part(b_role)
      }
    }
  }
}

pub spec fn Question.allows(self, image: Image, pattern: Int, fact: Names) -> Bool {
  0 <= pattern < @goals.size and matches(image, @goals[pattern].query, fact)
}

pub spec fn Question.is_answer(self, image: Image, facts: [Names]) -> Bool {
  opaque

  facts.size == @goals.size
    and (every i in 0..facts.size { @allows(image, i, facts[i]) })
    and every i in 0..facts.size {
      every j in 0..facts.size { @agree(i, facts[i], j, facts[j]) }
    }
}

// An answer has the same name wherever an unknown is.
pub proof fn Question.has_one_name(
  self,
  image: Image,
  facts: [Names],
  pattern: Int,
  role: Role,
  other: Spot,
) {
  require @is_answer(image, facts), @unknown(pattern, role) is not none
  require @unknown(other.pattern, other.role) == @unknown(pattern, role)
  claim facts.size == @goals.size and facts[pattern].part(role) == name_at(facts, other)
}

// Whether a combination is an answer, and has a given fact for one of the patterns.
pub spec fn is_answer_with(
  image: Image,
  asked: Question,
  facts: [Names],
  pattern: Int,
  fact: Triple,
) -> Bool {
  asked.is_answer(image, facts)
    and 0 <= pattern < facts.size
    and facts[pattern] == names_of(image, fact)
}

// The names that a combination has at some spots.
pub spec fn row_of(facts: [Names], chosen: [Spot]) -> RowNames {
  opaque

  claim result.names.size == chosen.size
  claim every i in 0..chosen.size { result.names[i] == name_at(facts, chosen[i]) }

  RowNames { names: chosen.map(spot => name_at(facts, spot)) }
}

pub spec fn Question.has_row(self, image: Image, chosen: [Unknown], row: RowNames) -> Bool {
  any facts: [Names] { @is_answer(image, facts) and row_of(facts, chosen) == row }
}

pub spec fn name_at(facts: [Names], spot: Spot) -> [u8] {
  if spot.pattern < facts.size { facts[spot.pattern].part(spot.role) } else { [] }
}

// Whether a combination has some names, each at its spot.
pub spec fn has_names(image: Image, facts: [Names], bound: [Binding]) -> Bool {
  opaque

  every each in bound {
    name_at(facts, each.spot) == naming.spelling(image, each.spot.role, each.number)
  }
}

pub spec fn Goal.is_for(self, image: Image, pattern: Clause) -> Bool {
  @count == match_count(image, pattern)
    and (every role: Role { term(pattern, role) is :name(_) or is_blank(@query, role) })
    and every fact: Names {
      matches(image, @query, fact)
        == (all_names_of(image, image.layers.facts()).has(fact) and fits(pattern, fact))
    }
}

pub spec fn is_labeled(patterns: [Clause], spot: Spot, label: Str) -> Bool {
  spot.pattern < patterns.size and term(patterns[spot.pattern], spot.role) == :unknown(label)
}

// Whether a map has a spot for each label, and nothing else.
pub spec fn are_labels_of(labels: Map<Text, Unknown>, patterns: [Clause]) -> Bool {
  (every label, spot in labels { is_labeled(patterns, spot, label) })
    and every i in 0..patterns.size { has_labels(labels, patterns[i], 3) }
}

spec fn has_labels(labels: Map<Text, Unknown>, pattern: Clause, role_count: Int) -> Bool {
  every role: Role {
    if Int(role) < role_count and term(pattern, role) is :unknown(label) { labels.has(label) }
  }
}

pub spec fn Question.has_labels_of(self, patterns: [Clause]) -> Bool {
  @goals.size == patterns.size
    and are_labels_of(@labels, patterns)
    and every i in 0..patterns.size {
      every role: Role {
        @unknown(i, role)
          == if term(patterns[i], role) is :unknown(label) { @labels.get(label) } else { none }
      }
    }
}

proof fn query_matches(image: Image, query: Query?, pattern: Clause) {
  require image.is_sound()
  require names.is_query_for(image, query, pattern.0.given(), pattern.1.given(), pattern.2.given())
  claim every fact: Names {
    matches(image, query, fact)
      == (all_names_of(image, image.layers.facts()).has(fact) and fits(pattern, fact))
  }

  names.named_answers_fit(image, query, pattern.0.given(), pattern.1.given(), pattern.2.given())
}

pub proof fn Question.means(self, image: Image, patterns: [Clause]) {
  require @has_labels_of(patterns)
  require every i in 0..patterns.size { @goals[i].is_for(image, patterns[i]) }
  claim @is_valid()
  claim every facts: [Names] {
    @is_answer(image, facts) == is_answer_to(image, patterns, facts)
  }

  prove every facts: [Names] {
    @is_answer(image, facts) == is_answer_to(image, patterns, facts)
  } by {
    if facts.size == patterns.size {
      prove every i in 0..facts.size {
        every j in 0..facts.size {
          @agree(i, facts[i], j, facts[j])
            == have_same_names(patterns[i], facts[i], patterns[j], facts[j])
        }
      } by {
        @agrees_by_labels(patterns, i, facts[i], j, facts[j])
      }
    }
  }
}

proof fn Question.agrees_by_labels(
  self,
  patterns: [Clause],
  a: Int,
  a_fact: Names,
  b: Int,
  b_fact: Names,
) {
  require @has_labels_of(patterns), 0 <= a < patterns.size, 0 <= b < patterns.size
  claim @agree(a, a_fact, b, b_fact) == have_same_names(patterns[a], a_fact, patterns[b], b_fact)
}

pub spec fn Question.has_found(self, labels: [Str], chosen: [Unknown]) -> Bool {
  chosen.size == labels.size and every i in 0..labels.size { @labels.get(labels[i]) == chosen[i] }
}

pub proof fn Question.rows_mean(
  self,
  image: Image,
  patterns: [Clause],
  labels: [Str],
  chosen: [Unknown],
) {
  require @has_labels_of(patterns), @has_found(labels, chosen)
  require every i in 0..patterns.size { @goals[i].is_for(image, patterns[i]) }
  claim @is_valid() and @has_unknowns(chosen)
  claim every row: RowNames {
    @has_row(image, chosen, row) == is_row_of(image, patterns, labels, row)
  }

  @means(image, patterns)
  prove every i in 0..chosen.size { is_labeled(patterns, chosen[i], labels[i]) }
  prove every row: RowNames {
    every facts: [Names] {
      if is_answer_to(image, patterns, facts) {
        gives_row(patterns, facts, labels, row) == (row_of(facts, chosen) == row)
      }
    }
  }
}
