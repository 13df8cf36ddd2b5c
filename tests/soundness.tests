// Holds a forged image to all that the plain versions say, if `open` accepts it.

import factstore { Clause, Damaged, Pattern, Role }
import ../test/support/notation { patterns_in }
import ./plain { check_about, check_join, check_pattern, patterns_of, row_of }
import ./plain_questions { check_choice, check_question }
import ./samples { Row }

// An image with a matching checksum has to be refused, or else be a sound store of the facts that
// it lists. Returns whether it was accepted.
pub fn check_refused_or_sound(bytes: [u8]) -> ignorable Bool {
  store = factstore.open(bytes) catch problem {
    expect problem == Damaged.malformed
    return false
  }

  rows = store.find(Pattern {}).map(fact => row_of(fact))
  expect store.fact_count() == rows.size
  for row in rows {
    // Turned around, a fact asks for its names in roles that they may not have.
    turned: Row = (row.2, row.0, row.1)
    mirrored: Row = (row.2, row.1, row.0)
    for pattern in patterns_of(row) + patterns_of(turned) + patterns_of(mirrored) {
      check_pattern(store, rows, pattern)
    }

    for name in [row.0[..], row.2[..]] {
      check_about(store, rows, name, none)
      check_about(store, rows, name, row.1)
    }
  }

  few = Pattern { relation: rows.last()?.1 else "" }
  for from in Role.all {
    for to in Role.all { check_join(store, rows, few, Pattern {}, [(from, to)]) }
  }

  // Between them, these carry a name from each role to each other one.
  rare: Clause = (:unknown("s"), :unknown("r"), :name(rows.last()?.2 else ""))
  for question in ["$s, $r, $o; $o, _, _", "_, $s, $o; _, _, $r", "_, _, $s; $r, $o, $o"] {
    patterns = [rare] + patterns_in(question)
    check_question(store, rows, patterns)
    check_choice(store, rows, patterns, ["o", "r"])
  }

  true
}
