// Questions of many patterns, whose parts may be unknowns.

part of factstore

// A part of a pattern is `:name(text)`, `:blank` or `:unknown(label)`.
pub type Term = question.Term

// A pattern in a question is a tuple of three Terms: its subject, its relation and its object.
pub type Clause = question.Clause

pub type BadQuestion = question.BadQuestion

// Whether a pattern has the fewest matches, and is the earliest of those that do.
pub spec fn Store.is_rarest(self, patterns: [Clause], position: Int) -> Bool {
  counts = patterns.map(pattern => question.match_count(@image, pattern))
  0 <= position < counts.size
    and every i in 0..counts.size { (counts[position], position) <= (counts[i], i) }
}

// Lists each combination of facts that fit the patterns and agree on the unknowns.
pub fn Store.ask(self, patterns: [Clause]) -> Answers fails BadQuestion {
  from self
  claim if succeeds and @is_sound() { @is_rarest(patterns, result.starts_from()) }
  claim terminates

  asked = Question.new(@image, patterns)
  Answers { image: @image, walk: Walk.new(@image, asked), asked }
}

pub type Answers { image: read Image, asked: Question, walk: Walk }

// Returns the position of the pattern with the fewest matches, or of the earliest in a tie.
pub fn Answers.starts_from(self) -> Size { @walk.starts_from() }

// Returns how many answers haven't been listed yet. It goes through them, without reading names.
pub fn Answers.count(self) -> Int {
  claim terminates

  @walk.count(@image, @asked)
}

pub Answers is Iterator {
  fn next(edit self) -> Answer? {
    claim terminates

    if not @walk.advance(@image, @asked) { return none }
    facts = @walk.draft.facts.map(fact => name_queue.named(@image, fact))
    Answer { facts, labels: @asked.labels }
  }
}

// An answer has a fact for each pattern, in the order that the patterns were written.
pub type Answer { pub readonly facts: List<Fact>, labels: Frozen<Map<Text, Unknown>> }

// Returns the name that an unknown took, or none if the question has no such label.
pub fn Answer.name(self, label: Str) -> Str? {
  from self

  spot = try @labels.get(label)
  name_queue.part(@facts[spot.pattern], spot.role)
}

// Lists the names that the chosen unknowns take in a question's answers, in the order that their
// labels are given. Each different row comes once.
pub fn Store.choose(self, patterns: [Clause], chosen: [Str]) -> Rows fails BadQuestion {
  from self
  claim if succeeds and @is_sound() { @is_rarest(patterns, result.starts_from()) }
  claim terminates

  asked = Question.new(@image, patterns)
  Rows { image: @image, finder: RowFinder.new(@image, asked, asked.unknowns(chosen)), asked }
}

pub type Rows { image: read Image, asked: Question, finder: RowFinder }

// Returns the position of the pattern with the fewest matches, or of the earliest in a tie.
pub fn Rows.starts_from(self) -> Size { @finder.walk.starts_from() }

// Returns how many rows haven't been listed yet. It goes through them, without reading names.
pub fn Rows.count(self) -> Int {
  claim terminates

  @finder.count(@image, @asked)
}

pub Rows is Iterator {
  fn next(edit self) -> List<Str>? {
    claim terminates

    if not @finder.advance(@image, @asked) { return none }
    @finder.row(@image)
  }
}
