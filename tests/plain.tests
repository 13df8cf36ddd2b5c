// The plain version of the store, written from the spec's words: a list that's read from end to
// end.

import factstore { Pattern, Role, Store }
import ./samples { OwnedFact, owned }

// Returns the facts that fit, sorted and once each.
pub fn find(facts: [OwnedFact], pattern: Pattern) -> List<OwnedFact> {
  var found = facts.filter(((subject, relation, object)) => {
    fits(pattern.subject, subject)
      and fits(pattern.relation, relation)
      and fits(pattern.object, object)
  })

  found.sort()
  found.dedup()
  found
}

fn fits(wanted: Str?, name: Str) -> Bool { wanted is none or wanted == name }

pub fn check_pattern(store: Store, facts: [OwnedFact], pattern: Pattern) {
  expected = find(facts, pattern)
  var matches = store.find(pattern), listed = List<OwnedFact>()
  while matches.next() is some(fact) {
    listed.push(owned(fact))
    expect matches.count() == expected.size - listed.size
  }

  expect listed.sorted() == expected and matches.next() is none
  expect store.count(pattern) == expected.size
}

// Returns the facts that have a name at either end, sorted and once each.
pub fn about(facts: [OwnedFact], name: Str, relation: Str?) -> List<OwnedFact> {
  find(facts, Pattern { relation }).filter(fact => fact.0 == name or fact.2 == name)
}

pub fn check_about(store: Store, facts: [OwnedFact], name: Str, relation: Str?) {
  expected = about(facts, name, relation)
  expect store.count_about(name, relation) == expected.size

  var listing = store.about(name, relation), listed = List<OwnedFact>()
  expect listing.count() == expected.size
  while listing.next() is some(fact) {
    listed.push(owned(fact))
    expect listing.count() == expected.size - listed.size
  }

  expect listed.sorted() == expected and listing.next() is none

  // Those that have it as their subject come first, and each group is in its pattern's order.
  first = store.find(Pattern { subject: name, relation }).map(fact => owned(fact))
  then = store.find(Pattern { relation, object: name }).map(fact => owned(fact))
  expect listed == first + then.filter(fact => not first.has(fact))
}

// Returns every two facts that fit and agree, sorted.
pub fn join(
  facts: [OwnedFact],
  left: Pattern,
  right: Pattern,
  links: [(Role, Role)],
) -> List<(OwnedFact, OwnedFact)> {
  var joined = List<(OwnedFact, OwnedFact)>()
  right_facts = find(facts, right)
  for a in find(facts, left) {
    for b in right_facts {
      if links.all(link => part(a, link.0) == part(b, link.1)) { joined.push((a, b)) }
    }
  }

  joined
}

fn part(fact: OwnedFact, role: Role) -> Str {
  match role {
    :subject => fact.0
    :relation => fact.1
    :object => fact.2
  }
}

pub fn check_join(
  store: Store,
  facts: [OwnedFact],
  left: Pattern,
  right: Pattern,
  links: [(Role, Role)],
) {
  expected = join(facts, left, right, links)
  joined = store.join(left, right, links)
  listed = joined.map(((a, b)) => (owned(a), owned(b)))
  expect listed.sorted() == expected and joined.count() == expected.size

  is_left_first = find(facts, left).size <= find(facts, right).size
  expect (joined.starts_from() is :left) == is_left_first

  // It really does start there: the results come in the order of that pattern's own listing.
  var leaders = listed.map(((a, b)) => if is_left_first { a } else { b })
  leaders.dedup()
  first = store.find(if is_left_first { left } else { right }).map(fact => owned(fact))
  expect leaders == first.filter(fact => leaders.has(fact))

  // The count is right after each result too.
  var rest = copy joined
  for left_over in reverse 0..expected.size {
    expect rest.next() is not none and rest.count() == left_over
  }

  expect rest.next() is none and rest.count() == 0
}

// Returns the eight patterns that a fact gives, with each part kept or left blank.
pub fn patterns_of(fact: OwnedFact) -> List<Pattern> {
  List.filled_by(8, kept => Pattern {
    subject: if kept & 1 != 0 { fact.0[..] } else { none },
    relation: if kept & 2 != 0 { fact.1[..] } else { none },
    object: if kept & 4 != 0 { fact.2[..] } else { none },
  })
}
