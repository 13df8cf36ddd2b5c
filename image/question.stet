// A question of many patterns, as the caller writes it and with its names turned into numbers.

part proofs/question

import ./image { Image }
import ./layers { Triple }
import ./naming { Query, Role }
import ./proofs/names { Names, all_names_of, names_of }
import ./search

// A part of a pattern. An unknown has a label, and stands for one name wherever that label appears.
pub type Term = name(Str) | blank | unknown(Str)

// A pattern in a question: its subject, its relation and its object.
pub type Clause = (Term, Term, Term)

// Whether a fact has each name that a pattern gives.
pub spec fn fits(pattern: Clause, fact: Names) -> Bool {
  every role: Role {
    if term(pattern, role) is :name(name) { name == fact.part(role) }
  }
}

// Whether some facts are an answer: one of the store's for each pattern, with the same name
// wherever a label appears.
pub spec fn is_answer_to(image: Image, patterns: [Clause], facts: [Names]) -> Bool {
  facts.size == patterns.size
    and (every i in 0..facts.size {
      all_names_of(image, image.layers.facts()).has(facts[i]) and fits(patterns[i], facts[i])
    })
    and every i in 0..facts.size {
      every j in 0..facts.size {
        have_same_names(patterns[i], facts[i], patterns[j], facts[j])
      }
    }
}

spec fn have_same_names(a: Clause, a_fact: Names, b: Clause, b_fact: Names) -> Bool {
  opaque

  every a_role: Role {
    every b_role: Role {
      if term(a, a_role) is :unknown(label) and term(b, b_role) == :unknown(label) {
        a_fact.part(a_role) == b_fact.part(b_role)
      }
    }
  }
}

// A row in a claim.
pub spec data RowNames { names: [[u8]] }

pub spec fn has_label(patterns: [Clause], label: Str) -> Bool {
  any spot: Spot { is_labeled(patterns, spot, label) }
}

// Whether some facts have a name where the patterns have a label.
pub spec fn takes(patterns: [Clause], facts: [Names], label: Str, name: [u8]) -> Bool {
  any spot: Spot {
    is_labeled(patterns, spot, label) and name_at(facts, spot) == name
  }
}

// Whether some answer has a row's names where the patterns have the chosen labels.
pub spec fn is_row_of(image: Image, patterns: [Clause], chosen: [Str], row: RowNames) -> Bool {
  any facts: [Names] {
    is_answer_to(image, patterns, facts) and gives_row(patterns, facts, chosen, row)
  }
}

spec fn gives_row(patterns: [Clause], facts: [Names], chosen: [Str], row: RowNames) -> Bool {
  opaque

  row.names.size == chosen.size
    and every i in 0..chosen.size { takes(patterns, facts, chosen[i], row.names[i]) }
}

pub spec fn match_count(image: Image, pattern: Clause) -> Int {
  all_names_of(image, image.layers.facts()).count(fact => fits(pattern, fact))
}

// `no_such_unknown` has a label that was chosen, and that none of the patterns has.
pub type BadQuestion = no_patterns | no_such_unknown(Text)

BadQuestion is Shown {
  fn text(self) -> Text {
    match self {
      :no_patterns => "a question needs at least one pattern"
      :no_such_unknown(label) => "none of the question's patterns has the unknown \"{label}\""
    }
  }
}

// A part of one of the patterns.
pub data Spot { pattern: Size, role: Role }

// An unknown is known by a spot that has its label.
pub type Unknown = Spot

// A name at a spot, by the number that it has in the spot's role.
pub data Binding { spot: Spot, number: u32 }

// A pattern as numbers. Its query and its count take the unknowns as blanks.
pub data Goal { query: Query?, count: Size, unknowns: [Unknown?; 3] }

pub data Question { goals: List<Goal>, labels: Frozen<Map<Text, Unknown>> }

pub fn Question.new(image: Image, patterns: [Clause]) -> Question fails BadQuestion {
  claim fails == patterns.is_empty()
  claim if succeeds {
    result.goals.size == patterns.size and result.has_labels_of(patterns)
  }

  claim if succeeds and image.is_sound() {
    every i in 0..patterns.size { result.goals[i].is_for(image, patterns[i]) }
  }

  if patterns.is_empty() { fail :no_patterns }
  labels = labels_of(patterns)
  Question {
    goals: patterns.map(pattern => goal_of(image, pattern, labels)),
    labels: Frozen.of(labels),
  }
}

fn labels_of(patterns: [Clause]) -> Map<Text, Unknown> {
  claim are_labels_of(result, patterns)

  var labels = Map<Text, Unknown>()
  for i, pattern in patterns {
    for role in Role.all {
      if term(pattern, role) is :unknown(label) { labels[label] = Spot { pattern: i, role } }
    }
  }

  labels
}

fn goal_of(image: Image, pattern: Clause, labels: Map<Text, Unknown>) -> Goal {
  claim if image.is_sound() { result.is_for(image, pattern) }
  claim every role: Role {
    result.unknowns[Int(role)]
      == if term(pattern, role) is :unknown(label) { labels.get(label) } else { none }
  }

  (subject, relation, object) = pattern
  query = naming.query(image, subject.given(), relation.given(), object.given())
  proof if image.is_sound() {
    names.named_answers_fit(image, query, subject.given(), relation.given(), object.given())
    count_same(
      all_names_of(image, image.layers.facts()),
      fact => fits(pattern, fact),
      fact => fact.fits(subject.given(), relation.given(), object.given()),
    )
    query_matches(image, query, pattern)
  }

  Goal {
    query,
    count: search.start(image, query).remaining,
    unknowns: [subject.found_in(labels), relation.found_in(labels), object.found_in(labels)],
  }
}

fn term(pattern: Clause, role: Role) -> Term {
  match role {
    :subject => pattern.0
    :relation => pattern.1
    :object => pattern.2
  }
}

fn Term.given(self) -> Str? {
  if self is :name(name) { name } else { none }
}

fn Term.found_in(self, labels: Map<Text, Unknown>) -> Unknown? {
  if self is :unknown(label) { labels[label] } else { none }
}

pub inline fn Question.unknown_at(self, spot: Spot) -> Unknown? {
  @goals[spot.pattern].unknowns[Int(spot.role)]
}

// Returns false if a pattern has an unknown twice, and a fact has two names there. A query can't
// rule that out while the unknown is free.
pub inline fn Question.is_consistent(self, image: Image, pattern: Size, fact: Triple) -> Bool {
  claim if image.has_sound_names() and image.counts().has(fact) {
    result == @agree(pattern, names_of(image, fact), pattern, names_of(image, fact))
  }

  [subject, relation, object] = @goals[pattern].unknowns
  (subject is none or subject != relation or has_same_name(image, fact, :subject, :relation))
    and (subject is none or subject != object or has_same_name(image, fact, :subject, :object))
    and (object is none or object != relation or has_same_name(image, fact, :object, :relation))
}

inline fn has_same_name(image: Image, fact: Triple, a: Role, b: Role) -> Bool {
  claim if image.has_sound_names() and image.counts().has(fact) {
    result == (names_of(image, fact).part(a) == names_of(image, fact).part(b))
  }

  naming.renumber(image, naming.part(fact, a), a, b) == naming.part(fact, b)
}

pub fn Question.unknowns(self, chosen: [Str]) -> List<Unknown> fails BadQuestion {
  claim succeeds == every label in chosen { @labels.has(label) }
  claim if succeeds { @has_found(chosen, result) }

  var found = List<Unknown>()
  for label in chosen {
    found.push(@labels.get(label) else fail :no_such_unknown(label))
  }

  found
}

// Returns how many facts fit its patterns. One that fits several is counted for each.
pub fn Question.fitting_facts(self) -> Int { @goals.sum(goal => goal.count) }

// Returns the pattern with the fewest matches, or the earliest of those.
pub fn Question.rarest(self) -> Size {
  claim result < @goals.size
  claim every i in 0..@goals.size { (@goals[result].count, result) <= (@goals[i].count, i) }

  @goals.find_min_by(goal => goal.count) else panic("a question has a pattern")
}
