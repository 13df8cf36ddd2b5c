// The plain version of the store, written from the spec's words: a list that's read from end to
// end.

import factstore { Fact, Pattern, Store }
import ./samples { Row }

pub fn row_of(fact: Fact) -> Row { (fact.subject, fact.relation, fact.object) }

// Returns the rows that fit, sorted and once each.
pub fn find(rows: [Row], pattern: Pattern) -> List<Row> {
  var found = rows.filter(((subject, relation, object)) => {
    fits(pattern.subject, subject)
      and fits(pattern.relation, relation)
      and fits(pattern.object, object)
  })

  found.sort()
  found.dedup()
  found
}

fn fits(wanted: Str?, name: Str) -> Bool { wanted is none or wanted == name }

pub fn check_pattern(store: Store, rows: [Row], pattern: Pattern) {
  expected = find(rows, pattern)
  expect store.find(pattern).map(fact => row_of(fact)).sorted() == expected
  expect store.count(pattern) == expected.size
}

// Returns the eight patterns that a fact gives, with each part kept or left blank.
pub fn patterns_of(row: Row) -> List<Pattern> {
  List.filled_by(8, kept => Pattern {
    subject: if kept & 1 != 0 { row.0[..] } else { none },
    relation: if kept & 2 != 0 { row.1[..] } else { none },
    object: if kept & 4 != 0 { row.2[..] } else { none },
  })
}
