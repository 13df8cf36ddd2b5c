// The plain version of the store, written from the spec's words: a list that's read from end to
// end.

import factstore { Fact, Pattern, Role, Store }
import ./samples { Row }

pub fn row_of(fact: Fact) -> Row { (fact.subject, fact.relation, fact.object) }

// Returns the rows that fit, sorted and once each.
pub fn find(rows: [Row], pattern: Pattern) -> List<Row> {
  var found = rows.filter(((subject, relation, object)) => {
    fits(pattern.subject, subject)
      and fits(pattern.relation, relation)
      and fits(pattern.object, object)
  })

  found.sort()
  found.dedup()
  found
}

fn fits(wanted: Str?, name: Str) -> Bool { wanted is none or wanted == name }

pub fn check_pattern(store: Store, rows: [Row], pattern: Pattern) {
  expected = find(rows, pattern)
  var matches = store.find(pattern), listed = List<Row>()
  while matches.next() is some(fact) {
    listed.push(row_of(fact))
    expect matches.count() == expected.size - listed.size
  }

  expect listed.sorted() == expected and matches.next() is none
  expect store.count(pattern) == expected.size
}

// Returns the rows that have a name at either end, sorted and once each.
pub fn about(rows: [Row], name: Str, relation: Str?) -> List<Row> {
  find(rows, Pattern { relation }).filter(row => row.0 == name or row.2 == name)
}

pub fn check_about(store: Store, rows: [Row], name: Str, relation: Str?) {
  expected = about(rows, name, relation)
  expect store.count_about(name, relation) == expected.size

  var facts = store.about(name, relation), listed = List<Row>()
  expect facts.count() == expected.size
  while facts.next() is some(fact) {
    listed.push(row_of(fact))
    expect facts.count() == expected.size - listed.size
  }

  expect listed.sorted() == expected and facts.next() is none

  // Those that have it as their subject come first, and each group is in its pattern's order.
  first = store.find(Pattern { subject: name, relation }).map(fact => row_of(fact))
  then = store.find(Pattern { relation, object: name }).map(fact => row_of(fact))
  expect listed == first + then.filter(row => not first.has(row))
}

// Returns every two rows that fit and agree, sorted.
pub fn join(rows: [Row], left: Pattern, right: Pattern, links: [(Role, Role)]) -> List<(Row, Row)> {
  var joined = List<(Row, Row)>()
  right_rows = find(rows, right)
  for a in find(rows, left) {
    for b in right_rows {
      if links.all(link => part(a, link.0) == part(b, link.1)) { joined.push((a, b)) }
    }
  }

  joined
}

fn part(row: Row, role: Role) -> Str {
  match role {
    :subject => row.0
    :relation => row.1
    :object => row.2
  }
}

pub fn check_join(store: Store, rows: [Row], left: Pattern, right: Pattern, links: [(Role, Role)]) {
  expected = join(rows, left, right, links)
  joined = store.join(left, right, links)
  listed = joined.map(((a, b)) => (row_of(a), row_of(b)))
  expect listed.sorted() == expected and joined.count() == expected.size

  is_left_first = find(rows, left).size <= find(rows, right).size
  expect (joined.starts_from() is :left) == is_left_first

  // It really does start there: the results come in the order of that pattern's own listing.
  var leaders = listed.map(((a, b)) => if is_left_first { a } else { b })
  leaders.dedup()
  first = store.find(if is_left_first { left } else { right }).map(fact => row_of(fact))
  expect leaders == first.filter(row => leaders.has(row))

  // The count is right after each result too.
  var rest = copy joined
  for left_over in reverse 0..expected.size {
    expect rest.next() is not none and rest.count() == left_over
  }

  expect rest.next() is none and rest.count() == 0
}

// Returns the eight patterns that a fact gives, with each part kept or left blank.
pub fn patterns_of(row: Row) -> List<Pattern> {
  List.filled_by(8, kept => Pattern {
    subject: if kept & 1 != 0 { row.0[..] } else { none },
    relation: if kept & 2 != 0 { row.1[..] } else { none },
    object: if kept & 4 != 0 { row.2[..] } else { none },
  })
}
