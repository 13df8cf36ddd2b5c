// Questions about a million towns have to be right and quick, in whatever order they're written.
import factstore { Builder, Clause, Pattern, Store }
import random
import tasks
import ./support/asking { check_answers, check_rows, orders_of }
import ./support/checking { check }

const town_count = 1_000_000
const province_count = 33_334

// A long question here takes up to 0.3 s, and a short one a few milliseconds. In a bad order, each
// would be well over its limit.
const long = tasks.Limits { cpu: :total(2s), memory: 1 << 20 }
const short = tasks.Limits { cpu: :total(100ms), memory: 1 << 20 }

fn main() {
  image = build_image()
  store = factstore.open(image)
  check_ports_of_a_country(store)
  check_countries_with_ports(store)
  check_first_of_very_many(store)
  check_busy_names(store)
  check_needless_facts(store)
  check_order_for_each_fact()
  check_multipliers_go_last()
  check_long_questions()
}

fn build_image() -> List<u8> {
  var builder = Builder.new()
  for i in 0..town_count {
    builder.add("town {i}", "lies in", "province {i / 30}")
    builder.add("town {i}", "is called", "name {i}")
    if i % 3 == 0 { builder.add("town {i}", "is a", "port") }
  }

  for j in 0..province_count {
    builder.add("province {j}", "is part of", "country {j / 30}")
  }

  builder.finish()
}

fn check_ports_of_a_country(store: Store) {
  var expected = List<Text>()
  for i in 450_000..=450_897 by 3 { expected.push("town {i}: name {i}") }
  check(ports_by_hand(store).sorted() == expected, "the ports that loops find")

  text = "$t, is a, port; $t, lies in, $p; $p, is part of, country 500; $t, is called, $n"
  for patterns in orders_of(text) {
    check(ports_by_asking(store, patterns).sorted() == expected, "the ports of a country")
    check(is_about_as_quick(store, patterns), "the time to find the ports of a country")
  }
}

// The two take turns and their best times are compared, since the machine may be busy.
fn is_about_as_quick(store: Store, patterns: [Clause]) -> Bool {
  var by_hand = 1h, by_asking = 1h
  for _ in 0..20 {
    by_hand = min(by_hand, time_of(() => ports_by_hand(store)))
    by_asking = min(by_asking, time_of(() => ports_by_asking(store, patterns)))
  }

  by_asking <= by_hand * 3
}

fn time_of<E>(find_ports: fn() -> List<Text> fails E) -> Duration fails E {
  start = Clock.monotonic()
  check(find_ports().size == 300, "the number of ports")
  Clock.monotonic() - start
}

fn ports_by_asking(store: Store, patterns: [Clause]) -> List<Text> {
  store.ask(patterns).map(answer => "{answer.name("t") else never}: {answer.name("n") else never}")
}

fn ports_by_hand(store: Store) -> List<Text> {
  var ports = List<Text>()
  for province in store.find(Pattern { relation: "is part of", object: "country 500" }) {
    for town in store.find(Pattern { relation: "lies in", object: province.subject }) {
      is_port = Pattern { subject: town.subject, relation: "is a", object: "port" }
      if store.count(is_port) == 0 { continue }
      for called in store.find(Pattern { subject: town.subject, relation: "is called" }) {
        ports.push("{town.subject}: {called.object}")
      }
    }
  }

  ports
}

fn check_countries_with_ports(store: Store) {
  text = "$p, is part of, $c; $t, is a, port; $t, lies in, $p"
  check_answers(store, text, 333_334, long)
  check_rows(store, text, ["c"], 1112, long)
}

fn check_first_of_very_many(store: Store) {
  patterns = orders_of("_, _, _; _, _, _; _, _, _")[0]
  listed = tasks.isolated(short, () => {
    var answers = store.ask(patterns)
    Set.of(List.filled_by(10, _ => "{(answers.next() else never).facts}")).size
  })

  check(listed == 10, "the first answers of very many")
}

// From each port, $k leads back to a third of all towns.
fn check_busy_names(store: Store) {
  ports = "$u, lies in, province 9000; $u, is a, $k; $t, is a, $k"
  check_answers(store, "{ports}; $t, lies in, province 7", 100, short)
  check_answers(store, "{ports}; $t, lies in, $p; $p, is part of, country 7", 3000, short)
}

// Each of these would go through billions of combinations, if it tried every fact of the patterns
// that make no difference.
fn check_needless_facts(store: Store) {
  check_answers(store, "_, is part of, _; $x, lies in, $x", 0, long)
  check_rows(store, "$p, is part of, _; $x, lies in, $x", ["p"], 0, long)
  check_rows(store, "_, _, _; _, _, _; _, _, _", [], 1, short)
  check_rows(store, "$t, is a, port; $t, lies in, _; _, is part of, $c", ["c"], 1112, long)
  check_rows(store, "_, is part of, country 7; _, is a, port; _, $r, _", ["r"], 4, long)
}

// Half of the routes go from the hub, and half go to it. So no one order of loops is quick.
fn check_order_for_each_fact() {
  var builder = Builder.new()
  for i in 0..100_000 { builder.add("ship {i}", "calls at", "hub") }
  for i in 0..2000 {
    builder.add("route {i}", if i % 2 == 0 { "from" } else { "to" }, "hub")
    builder.add("route {i}", if i % 2 == 0 { "to" } else { "from" }, "quay {i}")
    for k in 0..2 { builder.add("ship {i + k}", "calls at", "quay {i}") }
  }

  image = builder.finish()
  text = "$r, from, $a; $r, to, $b; $s, calls at, $a; $s, calls at, $b"
  check_answers(factstore.open(image), text, 4000, short)
}

// The shop has fewer wares than workers, but only one worker fits, and any two wares do.
fn check_multipliers_go_last() {
  var builder = Builder.new()
  builder.add("shop", "is", "open")
  for i in 0..500 { builder.add("shop", "sells", "ware {i}") }
  for i in 0..1000 { builder.add("shop", "employs", "worker {i}") }
  for i in 0..2000 { builder.add("worker {i}", "reports to", "worker 0") }

  image = builder.finish()
  text = "$s, is, open; $s, sells, _; $s, sells, _; $s, employs, $w; $w, reports to, $w"
  check_answers(factstore.open(image), text, 500 * 500, long)
}

// A question takes no room on the stack for each pattern, and can follow a chain in any order.
fn check_long_questions() {
  var builder = Builder.new(), rng = random.new(1)
  for i in 0..3 { builder.add("stop {i}", "is before", "stop {(i + 1) % 3}") }
  image = builder.finish()
  store = factstore.open(image)

  size = 50_000
  labels = List.filled_by(size + 1, i => "{i}")
  for is_shuffled in [false, true] {
    var chain: List<Clause> =
      List.filled_by(size, i => (:unknown(labels[i]), :name("is before"), :unknown(labels[i + 1])))
    if is_shuffled { rng.shuffle(edit chain) }
    tasks.isolated(tasks.Limits { ..long, memory: 2000 * size }, () => {
      check(store.ask(chain).map(answer => answer.facts.size) == [size, size, size], "a long chain")
      ends = store.choose(chain, ["0", labels[size]]).map(row => row.join(" to ")).sorted()
      check(ends == List.filled_by(3, i => "stop {i} to stop {(i + size) % 3}"), "a chain's ends")
    })
  }
}
