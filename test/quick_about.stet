// Counting the facts about a name has to be quick, even if a million facts point at it.
import factstore { Builder, Fact, Pattern, Store }
import tasks
import ./support/checking { check }

const size = 1_000_000

// 100,000 counts take 30 to 60 ms.
const limits = tasks.Limits { cpu: :total(1s) }

fn main() {
  check_port()
  check_busy_at_both_ends()
}

fn check_port() {
  var builder = Builder.new()
  for i in 0..size { builder.add("town {i}", "is a", "port") }
  builder.add("port", "is a", "kind of town")
  image = builder.finish()
  store = factstore.open(image)
  own = Fact { subject: "port", relation: "is a", object: "kind of town" }
  for relation in [none, some("is a")] {
    check_counts(store, "port", relation, size + 1, times: 100_000)
    check_listing(store, "port", relation)
    check(store.about("port", relation).first() == own, "the first fact about a port")
  }
}

// Each name has a million facts in each direction and one loop, and few relations on one side.
fn check_busy_at_both_ends() {
  var builder = Builder.new()
  for i in 0..size {
    builder.add("hub", "link {i}", "spoke {i}")
    builder.add("spoke {i}", "points to", "hub")
    builder.add("rim", "points to", "spoke {i}")
    builder.add("spoke {i}", "link {i}", "rim")
  }

  for name in ["hub", "rim"] { builder.add(name, "points to", name) }
  image = builder.finish()
  store = factstore.open(image)
  for name in ["hub", "rim"] {
    check_counts(store, name, none, 2 * size + 1, times: 10_000)
    check_counts(store, name, "points to", size + 1, times: 10_000)
    check_listing(store, name, none)
    check_listing(store, name, "points to")
  }
}

// Starting a listing counts its facts too.
fn check_counts(store: Store, name: Str, relation: Str?, expected: Int, times: Int) {
  tasks.isolated(limits, () => {
    for _ in 0..times {
      check(store.count_about(name, relation) == expected, "a count")
    }
  })

  tasks.isolated(limits, () => {
    for _ in 0..times {
      check(store.about(name, relation).count() == expected, "a listing's count")
    }
  })
}

fn check_listing(store: Store, name: Str, relation: Str?) {
  var facts = store.about(name, relation)
  for fact in store.find(Pattern { subject: name, relation }) {
    check(facts.next() == fact, "a name's own fact")
  }

  for fact in store.find(Pattern { relation, object: name }) {
    if fact.subject != name { check(facts.next() == fact, "a fact that points at a name") }
  }

  check(facts.next() is none, "the end of a listing")
}
