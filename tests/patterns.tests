import factstore { Fact, Pattern }
import random
import ./plain { check_pattern, patterns_of }
import ./samples { DrawnFact, OwnedFact, facts_of, image_of, names, places, skewed_facts }

test "questions about places" {
  bytes = image_of(places)
  store = factstore.open(bytes)
  towns = store.find(Pattern { relation: "lies in", object: "South Holland" })
  expect towns.map(fact => fact.subject).sorted() == ["Delft", "Leiden"]
  expect store.find(Pattern { subject: "Sneek" }).list()
    == [Fact { subject: "Sneek", relation: "lies in", object: "Fryslân" }]

  expect store.count(Pattern {}) == 10
  expect store.count(Pattern { subject: "Haarlem", object: "North Holland" }) == 2
  expect store.count(Pattern { subject: "Netherlands" }) == 0
  expect store.count(Pattern { object: "Delft" }) == 0
  expect store.count(Pattern { subject: "delft" }) == 0
  expect store.count(Pattern { subject: "" }) == 0
}

test "an empty store matches nothing" {
  bytes = image_of([])
  store = factstore.open(bytes)
  for pattern in patterns_of(places[0]) { check_pattern(store, [], pattern) }
}

test "a listing counts down, and stays finished" {
  bytes = image_of(places)
  store = factstore.open(bytes)
  var matches = store.find(Pattern { relation: "known for" })
  for left in reverse 1..=3 {
    expect matches.count() == left and matches.next() is not none
  }

  expect matches.count() == 0 and matches.next() is none and matches.next() is none
}

test "every pattern agrees with the plain version" (drawn: List<DrawnFact>) {
  facts = facts_of(drawn)
  bytes = image_of(facts)
  store = factstore.open(bytes)
  var choices: List<Str?> = [none]
  for name in names { choices.push(name[..]) }
  for subject in choices {
    for relation in choices {
      for object in choices {
        check_pattern(store, facts, Pattern { subject, relation, object })
      }
    }
  }
}

test "long and short lists agree with the plain version" {
  facts = skewed_facts(each(1, 2), 2000)
  bytes = image_of(facts)
  store = factstore.open(bytes)
  for i in 0..30 {
    mixed: OwnedFact = (facts[i].0, facts[i + 100].1, facts[i + 200].2)
    for pattern in patterns_of(facts[i]) + patterns_of(mixed) {
      check_pattern(store, facts, pattern)
    }
  }
}

test "every relation is found, whether or not they're few enough to cache" {
  facts: List<OwnedFact> = List.filled_by(each(4096, 4097), i => ("s", "relation {i}", "o"))
  bytes = image_of(facts)
  store = factstore.open(bytes)
  for (_, relation, _) in facts {
    expect store.find(Pattern { relation }).list() == [Fact { subject: "s", relation, object: "o" }]
    expect store.count(Pattern { relation: relation[1..] }) == 0
  }
}

test "listings of each shape and of every length up to two full queues" {
  var facts = List<OwnedFact>()
  for i in 0..each(1..=130) {
    facts.push(("hub", "relation {i}", "rim"))
    facts.push(("hub", "points to", "spoke {i}"))
    facts.push(("spoke {i}", "hangs from", "axle"))
  }

  bytes = image_of(facts)
  store = factstore.open(bytes)
  for fact in facts[..3] {
    for pattern in patterns_of(fact) { check_pattern(store, facts, pattern) }
  }
}

// A search only leaps after 64 misses in a row, and with more than 128 things left to try.
test "the relations between a busy subject and a busy object are all found" {
  var rng = random.new(each(0..12)), facts = List<OwnedFact>()
  relation_count = each(300, 900)
  for i in 0..relation_count { facts.push(("hub", "relation {i}", "spoke {i}")) }

  // The rim has fewer facts than the hub has relations, or more. They're bunched in a few relations
  // or spread over many, and the hub is one of their subjects now and then.
  bunch_count = [1, 3, 8, 200][rng.below(4)]
  fact_count = [200, 280, 1000][rng.below(3)]
  for _ in 0..bunch_count {
    relation = "relation {rng.below(relation_count + 50)}"
    for i in 0..fact_count.ceil_div(bunch_count) { facts.push(("spoke {i}", relation, "rim")) }
    if rng.below(bunch_count) < 2 { facts.push(("hub", relation, "rim")) }
  }

  bytes = image_of(facts)
  check_pattern(factstore.open(bytes), facts, Pattern { subject: "hub", object: "rim" })
}
