// The plain version of a question, which shares no code with the store. It tries every fact for
// each pattern, in the order that they're written, and keeps those that agree on the unknowns.

import factstore { Clause, Pattern, Store, Term }
import ./plain { row_of }
import ./samples { Row }

// Returns every answer, sorted.
pub fn answers(rows: [Row], patterns: [Clause]) -> List<List<Row>> {
  var found: List<List<Row>> = [[]]
  for pattern in patterns {
    fitting = plain.find(rows, with_blanks(pattern))
    var longer = List<List<Row>>()
    for facts in found {
      for row in fitting {
        if agrees(patterns, facts + [row]) { longer.push(facts + [row]) }
      }
    }

    found = longer
  }

  found
}

fn with_blanks(pattern: Clause) -> Pattern {
  Pattern { subject: given(pattern.0), relation: given(pattern.1), object: given(pattern.2) }
}

fn given(term: Term) -> Str? {
  if term is :name(name) { name } else { none }
}

// Returns a label and a name for each time that an unknown appears.
fn taken_names(patterns: [Clause], facts: [Row]) -> List<(Text, Text)> {
  var taken = List<(Text, Text)>()
  for i, fact in facts {
    if patterns[i].0 is :unknown(label) { taken.push((label, fact.0)) }
    if patterns[i].1 is :unknown(label) { taken.push((label, fact.1)) }
    if patterns[i].2 is :unknown(label) { taken.push((label, fact.2)) }
  }

  taken
}

fn agrees(patterns: [Clause], facts: [Row]) -> Bool {
  taken = taken_names(patterns, facts)
  taken.all(a => taken.all(b => a.0 != b.0 or a.1 == b.1))
}

// Returns the different rows of names, sorted.
fn chosen_rows(rows: [Row], patterns: [Clause], chosen: [Str]) -> List<List<Text>> {
  var found = answers(rows, patterns).map(facts => {
    taken = Map.of_pairs(taken_names(patterns, facts))
    chosen.map(label => copy taken[label])
  })

  found.sort()
  found.dedup()
  found
}

// Returns a label for each time that an unknown appears.
pub fn labels_in(patterns: [Clause]) -> List<Text> {
  taken_names(patterns, List.filled(patterns.size, ("", "", ""))).map(taken => taken.0)
}

fn start(rows: [Row], patterns: [Clause]) -> Int {
  counts = patterns.map(pattern => plain.find(rows, with_blanks(pattern)).size)
  counts.find_where(count => counts.all(other => count <= other)) else never
}

pub fn check_question(store: Store, rows: [Row], patterns: [Clause]) {
  expected = answers(rows, patterns)
  first = start(rows, patterns)
  var asked = store.ask(patterns), listed = List<List<Row>>()
  expect asked.count() == expected.size and asked.starts_from() == first
  while asked.next() is some(answer) {
    facts = answer.facts.map(fact => row_of(fact))
    expect taken_names(patterns, facts).all(((label, name)) => answer.name(label) == name[..])
    listed.push(facts)

    // Counting takes as long as listing, so it's tried less often as the list grows.
    if listed.size.count_ones() <= 2 { expect asked.count() == expected.size - listed.size }
  }

  expect listed.sorted() == expected
  expect asked.count() == 0 and asked.next() is none and asked.starts_from() == first
  expect store.ask(patterns).map(answer => answer.facts.map(fact => row_of(fact))) == listed

  // It really does start there: the answers come in the order of that pattern's own listing.
  var leaders = listed.map(facts => facts[first])
  leaders.dedup()
  matches = store.find(with_blanks(patterns[first])).map(fact => row_of(fact))
  expect leaders == matches.filter(row => leaders.has(row))
}

pub fn check_choice(store: Store, rows: [Row], patterns: [Clause], chosen: [Str]) {
  expected = chosen_rows(rows, patterns, chosen)
  var asked = store.choose(patterns, chosen), listed = List<List<Text>>()
  expect asked.count() == expected.size and asked.starts_from() == start(rows, patterns)
  while asked.next() is some(row) {
    listed.push(owned(row))
    if listed.size.count_ones() <= 2 { expect asked.count() == expected.size - listed.size }
  }

  expect listed.sorted() == expected and asked.count() == 0 and asked.next() is none
  expect store.choose(patterns, chosen).map(row => owned(row)) == listed
}

fn owned(row: [Str]) -> List<Text> { row.map(name => copy name) }
