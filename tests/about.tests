import factstore
import ./plain { check_about }
import ./samples { Name, Row, image_of, names, rows_of, skewed_rows }

const countries: List<Row> = [
  ("Delft", "lies in", "South Holland"),
  ("Leiden", "lies in", "South Holland"),
  ("South Holland", "is part of", "Netherlands"),
  ("Netherlands", "has capital", "Amsterdam"),
  ("Netherlands", "borders", "Belgium"),
  ("Belgium", "borders", "Netherlands"),
  ("Germany", "borders", "Netherlands"),
  ("Belgium", "borders", "France"),
  ("borders", "is a", "relation"),
  ("Delft", "has motto", ""),
]

const admirers: List<Row> = [
  ("Narcissus", "loves", "Narcissus"),
  ("Narcissus", "looks at", "Narcissus"),
  ("Narcissus", "looks at", "the pool"),
  ("Echo", "loves", "Narcissus"),
]

test "a name's facts are counted at both ends" {
  bytes = image_of(countries)
  store = factstore.open(bytes)
  expect store.count_about("South Holland") == 3 and store.count_about("Netherlands") == 5
  expect store.count_about("Netherlands", relation: "borders") == 3
  expect store.count_about("Netherlands", relation: "lies in") == 0
  expect store.count_about(each("Germany", "France", "", "borders")) == 1
  expect store.count_about("lies in") == 0 and store.count_about("Atlantis") == 0
  expect store.count_about("Netherlands", relation: "trades with") == 0
}

test "a fact with the name at both ends is counted once" {
  bytes = image_of(admirers)
  store = factstore.open(bytes)
  expect store.count_about("Narcissus") == 4
  expect store.count_about("Narcissus", relation: "loves") == 2
}

test "an empty store has no facts about any name" {
  bytes = image_of([])
  store = factstore.open(bytes)
  for name in ["Delft", ""] {
    check_about(store, [], name, none)
    check_about(store, [], name, "borders")
  }
}

test "the facts about every name agree with the plain version" (facts: List<(Name, Name, Name)>) {
  rows = rows_of(facts)
  bytes = image_of(rows)
  store = factstore.open(bytes)
  for name in names {
    check_about(store, rows, name, none)
    for relation in names { check_about(store, rows, name, relation) }
  }
}

test "the facts about busy and quiet names agree with the plain version" {
  rows = skewed_rows(each(1, 2), 2000)
  bytes = image_of(rows)
  store = factstore.open(bytes)
  for (subject, relation, object) in rows[..30] {
    for name in [subject, object] {
      check_about(store, rows, name, none)
      check_about(store, rows, name, relation)
    }
  }
}
