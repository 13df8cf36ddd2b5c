// The plain version of a question, which shares no code with the store. It tries every fact for
// each pattern, in the order that they're written, and keeps those that agree on the unknowns.

import factstore { Clause, Pattern, Store, Term }
import ./plain
import ./samples { OwnedFact, owned }

// Returns every answer, sorted.
pub fn answers(facts: [OwnedFact], patterns: [Clause]) -> List<List<OwnedFact>> {
  var found: List<List<OwnedFact>> = [[]]
  for pattern in patterns {
    fitting = plain.find(facts, with_blanks(pattern))
    var longer = List<List<OwnedFact>>()
    for combination in found {
      for fact in fitting {
        if agrees(patterns, combination + [fact]) { longer.push(combination + [fact]) }
      }
    }

    found = longer
  }

  found
}

fn with_blanks(pattern: Clause) -> Pattern {
  Pattern { subject: given(pattern.0), relation: given(pattern.1), object: given(pattern.2) }
}

fn given(term: Term) -> Str? {
  if term is :name(name) { name } else { none }
}

// Returns a label and a name for each time that an unknown appears.
fn taken_names(patterns: [Clause], combination: [OwnedFact]) -> List<(Text, Text)> {
  var taken = List<(Text, Text)>()
  for i, fact in combination {
    if patterns[i].0 is :unknown(label) { taken.push((label, fact.0)) }
    if patterns[i].1 is :unknown(label) { taken.push((label, fact.1)) }
    if patterns[i].2 is :unknown(label) { taken.push((label, fact.2)) }
  }

  taken
}

fn agrees(patterns: [Clause], combination: [OwnedFact]) -> Bool {
  taken = taken_names(patterns, combination)
  taken.all(a => taken.all(b => a.0 != b.0 or a.1 == b.1))
}

// Returns the different rows of names, sorted.
fn chosen_rows(facts: [OwnedFact], patterns: [Clause], chosen: [Str]) -> List<List<Text>> {
  var found = answers(facts, patterns).map(combination => {
    taken = Map.of_pairs(taken_names(patterns, combination))
    chosen.map(label => copy taken[label])
  })

  found.sort()
  found.dedup()
  found
}

// Returns a label for each time that an unknown appears.
pub fn labels_in(patterns: [Clause]) -> List<Text> {
  taken_names(patterns, List.filled(patterns.size, ("", "", ""))).map(taken => taken.0)
}

fn start(facts: [OwnedFact], patterns: [Clause]) -> Int {
  counts = patterns.map(pattern => plain.find(facts, with_blanks(pattern)).size)
  counts.find_where(count => counts.all(other => count <= other)) else never
}

pub fn check_question(store: Store, facts: [OwnedFact], patterns: [Clause]) {
  expected = answers(facts, patterns)
  first = start(facts, patterns)
  var asked = store.ask(patterns), listed = List<List<OwnedFact>>()
  expect asked.count() == expected.size and asked.starts_from() == first
  while asked.next() is some(answer) {
    combination = answer.facts.map(fact => owned(fact))
    expect taken_names(patterns, combination).all(((label, name)) => answer.name(label) == name[..])
    listed.push(combination)

    // Counting takes as long as listing, so it's tried less often as the list grows.
    if listed.size.count_ones() <= 2 { expect asked.count() == expected.size - listed.size }
  }

  expect listed.sorted() == expected
  expect asked.count() == 0 and asked.next() is none and asked.starts_from() == first
  expect store.ask(patterns).map(answer => answer.facts.map(fact => owned(fact))) == listed

  // It really does start there: the answers come in the order of that pattern's own listing.
  var leaders = listed.map(combination => combination[first])
  leaders.dedup()
  matches = store.find(with_blanks(patterns[first])).map(fact => owned(fact))
  expect leaders == matches.filter(fact => leaders.has(fact))
}

pub fn check_choice(store: Store, facts: [OwnedFact], patterns: [Clause], chosen: [Str]) {
  expected = chosen_rows(facts, patterns, chosen)
  var asked = store.choose(patterns, chosen), listed = List<List<Text>>()
  expect asked.count() == expected.size and asked.starts_from() == start(facts, patterns)
  while asked.next() is some(row) {
    listed.push(owned_row(row))
    if listed.size.count_ones() <= 2 { expect asked.count() == expected.size - listed.size }
  }

  expect listed.sorted() == expected and asked.count() == 0 and asked.next() is none
  expect store.choose(patterns, chosen).map(row => owned_row(row)) == listed
}

fn owned_row(row: [Str]) -> List<Text> { row.map(name => copy name) }
