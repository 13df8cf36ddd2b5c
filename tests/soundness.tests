// Holds a forged image to all that the plain versions say, if `open` accepts it.

import factstore { Clause, Damaged, Pattern, Role }
import ../test/support/notation { patterns_in }
import ./plain { check_about, check_join, check_pattern, patterns_of }
import ./plain_questions { check_choice, check_question }
import ./samples { OwnedFact, owned }

// An image with a matching checksum has to be refused, or else be a sound store of the facts that
// it lists. Returns whether it was accepted.
pub fn check_refused_or_sound(bytes: [u8]) -> ignorable Bool {
  store = factstore.open(bytes) catch problem {
    expect problem == Damaged.malformed
    return false
  }

  facts = store.find(Pattern {}).map(fact => owned(fact))
  expect store.fact_count() == facts.size
  for fact in facts {
    // Turned around, a fact asks for its names in roles that they may not have.
    turned: OwnedFact = (fact.2, fact.0, fact.1)
    mirrored: OwnedFact = (fact.2, fact.1, fact.0)
    for pattern in patterns_of(fact) + patterns_of(turned) + patterns_of(mirrored) {
      check_pattern(store, facts, pattern)
    }

    for name in [fact.0[..], fact.2[..]] {
      check_about(store, facts, name, none)
      check_about(store, facts, name, fact.1)
    }
  }

  few = Pattern { relation: facts.last()?.1 else "" }
  for from in Role.all {
    for to in Role.all { check_join(store, facts, few, Pattern {}, [(from, to)]) }
  }

  // Between them, these carry a name from each role to each other one.
  rare: Clause = (:unknown("s"), :unknown("r"), :name(facts.last()?.2 else ""))
  for question in ["$s, $r, $o; $o, _, _", "_, $s, $o; _, _, $r", "_, _, $s; $r, $o, $o"] {
    patterns = [rare] + patterns_in(question)
    check_question(store, facts, patterns)
    check_choice(store, facts, patterns, ["o", "r"])
  }

  true
}
