import factstore { Fact, Pattern, Store }
import ./plain { check_about }
import ./samples { DrawnFact, OwnedFact, facts_of, image_of, names, owned, skewed_facts }

const countries: List<OwnedFact> = [
  ("Delft", "lies in", "South Holland"),
  ("Leiden", "lies in", "South Holland"),
  ("South Holland", "is part of", "Netherlands"),
  ("Netherlands", "has capital", "Amsterdam"),
  ("Netherlands", "borders", "Belgium"),
  ("Belgium", "borders", "Netherlands"),
  ("Germany", "borders", "Netherlands"),
  ("Belgium", "borders", "France"),
  ("borders", "is a", "relation"),
  ("Delft", "has motto", ""),
]

const admirers: List<OwnedFact> = [
  ("Narcissus", "loves", "Narcissus"),
  ("Narcissus", "looks at", "Narcissus"),
  ("Narcissus", "looks at", "the pool"),
  ("Echo", "loves", "Narcissus"),
]

test "a name's facts are counted at both ends" {
  bytes = image_of(countries)
  store = factstore.open(bytes)
  expect store.count_about("South Holland") == 3 and store.count_about("Netherlands") == 5
  expect store.count_about("Netherlands", relation: "borders") == 3
  expect store.count_about("Netherlands", relation: "lies in") == 0
  expect store.count_about(each("Germany", "France", "", "borders")) == 1
  expect store.count_about("lies in") == 0 and store.count_about("Atlantis") == 0
  expect store.count_about("Netherlands", relation: "trades with") == 0
}

test "a fact with the name at both ends is counted once" {
  bytes = image_of(admirers)
  store = factstore.open(bytes)
  expect store.count_about("Narcissus") == 4
  expect store.count_about("Narcissus", relation: "loves") == 2
}

fn facts_about(store: Store, name: Str, relation: Str? = none) -> List<OwnedFact> {
  store.about(name, relation).map(fact => owned(fact))
}

fn facts_fitting(store: Store, pattern: Pattern) -> List<OwnedFact> {
  store.find(pattern).map(fact => owned(fact))
}

test "a name's own facts come first, and then those that point at it" {
  bytes = image_of(countries)
  store = factstore.open(bytes)
  towns = facts_fitting(store, Pattern { object: "South Holland" })
  expect towns.sorted() == countries[..2]
  expect facts_about(store, "South Holland") == [countries[2]] + towns

  var facts = store.about("South Holland")
  expect facts.count() == 3 and facts.next() is not none and facts.count() == 2
}

test "a relation narrows both groups" {
  bytes = image_of(countries)
  store = factstore.open(bytes)
  expect facts_about(store, "Netherlands").map(fact => fact.0 == "Netherlands")
    == [true, true, false, false, false]

  neighbors = facts_fitting(store, Pattern { relation: "borders", object: "Netherlands" })
  expect neighbors.sorted() == countries[5..7]
  expect facts_about(store, "Netherlands", "borders") == [countries[4]] + neighbors
  expect facts_about(store, "Netherlands", "lies in") == []
}

test "a name may be only a subject or only an object" {
  bytes = image_of(countries)
  store = factstore.open(bytes)
  expect facts_about(store, "Germany") == [("Germany", "borders", "Netherlands")]
  expect facts_about(store, "France") == [("Belgium", "borders", "France")]
  expect facts_about(store, "") == [("Delft", "has motto", "")]
}

test "a fact isn't about its relation" {
  bytes = image_of(countries)
  store = factstore.open(bytes)
  expect facts_about(store, "borders") == [("borders", "is a", "relation")]
  expect facts_about(store, "lies in") == []
}

test "a name or a relation that the store doesn't have gives no facts" {
  bytes = image_of(countries)
  store = factstore.open(bytes)
  expect facts_about(store, "Atlantis") == []
  expect facts_about(store, "Netherlands", each("trades with", "")) == []
}

test "a fact with the name at both ends is listed once, with the name's own" {
  bytes = image_of(admirers)
  store = factstore.open(bytes)
  listed = facts_about(store, "Narcissus")
  expect listed[..3].sorted() == admirers[..3].sorted() and listed[3..] == [admirers[3]]
  expect facts_about(store, "Narcissus", "loves") == [admirers[0], admirers[3]]
}

test "runs of loops of every length up to two full queues are passed over" {
  var facts = List<OwnedFact>()
  spacing = each(1, 7, 200)
  for i in 0..each(1..=130) {
    facts.push(("hub", "relation {i}", "hub"))
    if i % spacing == 0 { facts.push(("spoke {i}", "relation {i}", "hub")) }
  }

  bytes = image_of(facts)
  check_about(factstore.open(bytes), facts, "hub", none)
}

// The facts borrow the image, and not the name or the listing.
fn first_about(store: Store, province: Str) -> Fact? {
  from store

  var facts = store.about("{province} Holland", "is part of")
  facts.next()
}

test "a fact outlives the name that it was asked by" {
  bytes = image_of(countries)
  expect first_about(factstore.open(bytes), "South")?.object == "Netherlands"
}

test "an empty store has no facts about any name" {
  bytes = image_of([])
  store = factstore.open(bytes)
  for name in ["Delft", ""] {
    check_about(store, [], name, none)
    check_about(store, [], name, "borders")
  }
}

test "the facts about every name agree with the plain version" (drawn: List<DrawnFact>) {
  facts = facts_of(drawn)
  bytes = image_of(facts)
  store = factstore.open(bytes)
  for name in names {
    check_about(store, facts, name, none)
    for relation in names { check_about(store, facts, name, relation) }
  }
}

test "the facts about busy and quiet names agree with the plain version" {
  facts = skewed_facts(each(1, 2), 2000)
  bytes = image_of(facts)
  store = factstore.open(bytes)
  for (subject, relation, object) in facts[..30] {
    for name in [subject, object] {
      check_about(store, facts, name, none)
      check_about(store, facts, name, relation)
    }
  }
}
