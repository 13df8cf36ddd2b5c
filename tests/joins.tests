import factstore { Pattern, Role }
import ./plain { check_join, patterns_of }
import ./samples { DrawnFact, OwnedFact, facts_of, friends, image_of, owned, places, skewed_facts }

test "a join starts from the smaller pattern, and keeps left and right as they were given" {
  bytes = image_of(places)
  store = factstore.open(bytes)
  towns = Pattern { relation: "lies in" }
  provinces = Pattern { relation: "part of", object: "Netherlands" }

  joined = store.join(towns, provinces, on: [(:object, :subject)])
  expect joined.starts_from() is :right
  expect joined.map(((town, _)) => town.subject).sorted() == ["Delft", "Haarlem", "Leiden"]

  swapped = store.join(provinces, towns, on: [(:subject, :object)])
  expect swapped.starts_from() is :left
  expect swapped.map(((_, town)) => town.subject).sorted() == ["Delft", "Haarlem", "Leiden"]

  expect store.join(towns, towns, on: []).starts_from() is :left
  expect store.join(towns, Pattern { subject: "Atlantis" }, on: []).starts_from() is :right
}

test "two links find facts that mirror each other" {
  bytes = image_of([("ann", "likes", "bo"), ("bo", "likes", "ann"), ("bo", "likes", "cy")])
  store = factstore.open(bytes)
  mutual = store.join(Pattern {}, Pattern {}, on: [(:subject, :object), (:object, :subject)])
  expect mutual.map(((fact, _)) => fact.subject).sorted() == ["ann", "bo"]
}

test "a relation joins with the subject that has its name" {
  bytes = image_of(places + [("lies in", "in Dutch", "ligt in")])
  store = factstore.open(bytes)
  joined = store.join(Pattern { subject: "Delft" }, Pattern {}, on: [(:relation, :subject)])
  expect joined.map(((fact, word)) => "{word.object} {fact.object}") == ["ligt in South Holland"]
}

test "a join counts down, and stays finished" {
  bytes = image_of(places)
  store = factstore.open(bytes)
  var joined = store.join(Pattern { relation: "part of" }, Pattern {}, on: [(:subject, :object)])
  for left in reverse 1..=4 { expect joined.count() == left and joined.next() is not none }
  expect joined.count() == 0 and joined.next() is none and joined.next() is none
}

test "a link that's given twice counts once" {
  bytes = image_of(friends)
  store = factstore.open(bytes)
  knows = Pattern { relation: "knows" }
  once = store.join(knows, knows, on: [(:object, :subject)]).list()
  expect once.size == 7 and Set.of(once.map(((a, b)) => (owned(a), owned(b)))).size == 7
  expect store.join(knows, knows, on: [(:object, :subject), (:object, :subject)]).list() == once
}

test "an empty store joins nothing, and starts from the left" {
  bytes = image_of([])
  var joined = factstore.open(bytes).join(Pattern {}, Pattern {}, on: [])
  expect joined.count() == 0 and joined.starts_from() is :left and joined.next() is none
}

type Links = List<(Role, Role)> where it.size <= 3

test "joins agree with the plain version" (
  drawn: List<DrawnFact>,
  a: DrawnFact,
  b: DrawnFact,
  links: Links,
) {
  facts = facts_of(drawn)
  bytes = image_of(facts)
  store = factstore.open(bytes)
  ends = facts_of([a, b])
  for left in patterns_of(ends[0]) {
    for right in patterns_of(ends[1]) { check_join(store, facts, left, right, links) }
  }
}

// Generated patterns often match nothing, so these are made from facts that are there.
test "every shape of pattern, with every single link" {
  facts = facts_of([
    (0, 1, 2),
    (2, 1, 3),
    (2, 2, 2),
    (1, 3, 2),
    (0, 1, 1),
    (4, 2, 5),
    (2, 1, 0),
    (3, 1, 2),
  ])
  bytes = image_of(facts)
  store = factstore.open(bytes)
  link = (each(Role.all), each(Role.all))
  for left in patterns_of(facts[0]) + patterns_of(facts[2]) {
    for right in patterns_of(facts[1]) + patterns_of(facts[2]) {
      check_join(store, facts, left, right, [link])
    }
  }
}

test "joins over long lists agree with the plain version" {
  facts = skewed_facts(3, 600)
  bytes = image_of(facts)
  store = factstore.open(bytes)
  link: (Role, Role) = each((:object, :subject), (:subject, :object), (:object, :object))
  check_join(store, facts, Pattern { relation: "relation 0" }, Pattern { relation: "relation 1" }, [
    link,
  ])
  check_join(store, facts, Pattern { relation: "relation 2" }, Pattern {}, [link])
}

test "joins with many results for each starting fact, or hardly any" {
  facts = skewed_facts(9, 400)
  bytes = image_of(facts)
  store = factstore.open(bytes)
  links: List<(Role, Role)> = each(
    [],
    [(:subject, :subject)],
    [(:subject, :object), (:object, :subject)],
    [(:subject, :subject), (:relation, :relation), (:object, :object)],
    [(:subject, :subject), (:object, :subject)],
  )

  other = if links.is_empty() { Pattern { relation: "relation 5" } } else { Pattern {} }
  check_join(store, facts, Pattern { relation: "relation 0" }, other, links)
}

// Joins some starting facts, each with its own number of partners.
fn check_fans(partner_counts: [Int]) {
  var facts = List<OwnedFact>()
  for i, partner_count in partner_counts {
    facts.push(("start {i}", "leads to", "middle {i}"))
    for k in 0..partner_count { facts.push(("middle {i}", "fans out to", "end {k}")) }
  }

  bytes = image_of(facts)
  store = factstore.open(bytes)
  leading = Pattern { relation: "leads to" }
  check_join(store, facts, leading, Pattern {}, [(:object, :subject)])
  check_join(store, facts, Pattern { relation: "fans out to" }, leading, [(:subject, :object)])
}

// A queue and a batch hold 64 facts. A queue is refilled at 20, and has the names of 10 to 16
// ready.
test "joins whose results end at the edges of queues and batches" {
  size = each(9, 10, 11, 16, 17, 20, 21, 44, 45, 63, 64, 65, 108, 109, 128, 129)
  check_fans([size])
  check_fans([size, 0, 1, size])
  check_fans(List.filled(size, 1))
  check_fans(List.filled_by(size + 70, i => Int(i % size == 0) * 3))
}

type FanSize = Int where 0 <= it <= 70
type FanSizes = List<FanSize> where it.size <= 8

test "joins with any number of partners for each starting fact" (sizes: FanSizes) {
  check_fans(sizes.map(size => Int(size)))
}
