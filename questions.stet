// Questions of many patterns, whose parts may be unknowns.

part of factstore

// A part of a pattern is `:name(text)`, `:blank` or `:unknown(label)`.
pub type Term = question.Term

// A pattern in a question is a tuple of three Terms: its subject, its relation and its object.
pub type Clause = question.Clause

pub type BadQuestion = question.BadQuestion

// A row's names in a claim, as bytes.
pub type RowNames = question.RowNames

// Whether some facts are the store's, fit the patterns and agree on the unknowns.
pub spec fn Store.is_answer(self, patterns: [Clause], facts: [Names]) -> Bool {
  question.is_answer_to(@image, patterns, facts)
}

// Whether the chosen unknowns take a row's names in some answer.
pub spec fn Store.is_row(self, patterns: [Clause], chosen: [Str], row: RowNames) -> Bool {
  question.is_row_of(@image, patterns, chosen, row)
}

// Whether a pattern has the fewest matches, and is the earliest of those that do.
pub spec fn Store.is_rarest(self, patterns: [Clause], position: Int) -> Bool {
  counts = patterns.map(pattern => question.match_count(@image, pattern))
  0 <= position < counts.size
    and every i in 0..counts.size { (counts[position], position) <= (counts[i], i) }
}

// Lists each combination of facts that fit the patterns and agree on the unknowns.
pub fn Store.ask(self, patterns: [Clause]) -> Answers fails BadQuestion {
  from self
  claim fails == patterns.is_empty()
  claim if succeeds and @is_sound() {
    result.is_sound()
      and result.has_labels_of(patterns)
      and every facts: [Names] { result.will_give(facts) == @is_answer(patterns, facts) }
  }

  claim if succeeds and @is_sound() { @is_rarest(patterns, result.starts_from()) }
  claim terminates

  asked = Question.new(@image, patterns)
  proof if @is_sound() { asked.means(@image, patterns) }
  walk = Walk.new(@image, asked, planner.prepare(@image, asked, chosen: none))
  Answers { image: @image, asked, walk }
}

pub type Answers { image: read Image, asked: Question, walk: Walk }

pub spec fn Answers.is_sound(self) -> Bool { @walk.is_valid(@image, @asked) }

// Whether an answer hasn't been listed yet.
pub spec fn Answers.will_give(self, facts: [Names]) -> Bool {
  @walk.will_give(@image, @asked, facts)
}

// Whether a list has each such answer once, and nothing else.
pub spec fn Answers.is_rest(self, rest: [[Names]]) -> Bool { @walk.is_rest(@image, @asked, rest) }

pub spec fn Answers.has_labels_of(self, patterns: [Clause]) -> Bool {
  question.are_labels_of(@asked.labels, patterns)
}

// Returns the position of the pattern with the fewest matches, or of the earliest in a tie.
pub fn Answers.starts_from(self) -> Size { @walk.starts_from() }

// Returns how many answers haven't been listed yet. It goes through them, without reading names.
pub fn Answers.count(self) -> Int {
  claim if @is_sound() {
    every rest: [[Names]] { not @is_rest(rest) or result == rest.size }
  }

  claim terminates

  @walk.count(@image, @asked)
}

pub Answers is Iterator {
  fn next(edit self) -> Answer? {
    claim if (old self).is_sound() {
      @is_sound()
        and if result is some(answer) {
          (old self).will_give(answer.names()) and every facts: [Names] {
            @will_give(facts) == ((old self).will_give(facts) and facts != answer.names())
          }
        } else {
          every facts: [Names] { not (old self).will_give(facts) and not @will_give(facts) }
        }
    }

    claim every patterns: [Clause] {
      if (old self).has_labels_of(patterns) {
        @has_labels_of(patterns) and if result is some(answer) { answer.has_labels_of(patterns) }
      }
    }

    claim terminates

    if not @walk.advance(@image, @asked) { return none }
    facts = @walk.draft.facts.map(fact => named_fact.of(@image, fact))
    prove if (old self).is_sound() { facts.map(fact => fact.names()) == @walk.answer(@image) }
    Answer { facts, labels: @asked.labels }
  }
}

// An answer has a fact for each pattern, in the order that the patterns were written.
pub type Answer { pub readonly facts: List<Fact>, labels: Frozen<Map<Text, Unknown>> }

pub spec fn Answer.names(self) -> [Names] { @facts.map(fact => fact.names()) }

pub spec fn Answer.has_labels_of(self, patterns: [Clause]) -> Bool {
  question.are_labels_of(@labels, patterns)
}

// Returns the name that an unknown took, or none if the question has no such label. It's borrowed
// from the answer, where the names in `facts` are borrowed from the image.
pub fn Answer.name(self, label: Str) -> Str? {
  from self
  claim every patterns: [Clause] {
    if @has_labels_of(patterns) {
      if result is some(name) {
        question.takes(patterns, @names(), label, name)
      } else {
        not question.has_label(patterns, label)
      }
    }
  }

  spot = try @labels.get(label)
  named_fact.part(@facts[spot.pattern], spot.role)
}

// Lists the names that the chosen unknowns take in a question's answers, in the order that their
// labels are given. Each different row comes once.
pub fn Store.choose(self, patterns: [Clause], chosen: [Str]) -> Rows fails BadQuestion {
  from self
  claim succeeds
    == (patterns.size > 0 and every label in chosen { question.has_label(patterns, label) })
  claim if succeeds and @is_sound() {
    result.is_sound()
      and every row: RowNames { result.will_give(row) == @is_row(patterns, chosen, row) }
  }

  claim if succeeds and @is_sound() { @is_rarest(patterns, result.starts_from()) }
  claim terminates

  asked = Question.new(@image, patterns)
  unknowns = asked.unknowns(chosen)
  proof if @is_sound() { asked.rows_mean(@image, patterns, chosen, unknowns) }
  Rows { image: @image, finder: RowFinder.new(@image, asked, unknowns), asked }
}

pub type Rows { image: read Image, asked: Question, finder: RowFinder }

pub spec fn Rows.is_sound(self) -> Bool { @finder.is_valid(@image, @asked) }

// Whether a row hasn't been listed yet.
pub spec fn Rows.will_give(self, row: RowNames) -> Bool { @finder.will_give(@image, @asked, row) }

// Whether a list has each such row once, and nothing else.
pub spec fn Rows.is_rest(self, rest: [RowNames]) -> Bool { @finder.is_rest(@image, @asked, rest) }

pub spec fn row_names(row: [Str]) -> RowNames { RowNames { names: row.map(name => name.bytes) } }

// Returns the position of the pattern with the fewest matches, or of the earliest in a tie.
pub fn Rows.starts_from(self) -> Size { @finder.walk.starts_from() }

// Returns how many rows haven't been listed yet. It goes through them, without reading names.
pub fn Rows.count(self) -> Int {
  claim if @is_sound() {
    every rest: [RowNames] { not @is_rest(rest) or result == rest.size }
  }

  claim terminates

  @finder.count(@image, @asked)
}

pub Rows is Iterator {
  fn next(edit self) -> List<Str>? {
    claim if (old self).is_sound() {
      @is_sound()
        and if result is some(given) {
          (old self).will_give(row_names(given)) and every row: RowNames {
            @will_give(row) == ((old self).will_give(row) and row != row_names(given))
          }
        } else {
          every row: RowNames { not (old self).will_give(row) and not @will_give(row) }
        }
    }

    claim terminates

    if not @finder.advance(@image, @asked) { return none }
    @finder.row(@image)
  }
}
