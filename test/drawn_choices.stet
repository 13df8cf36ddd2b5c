// Choosing an unknown has to take time and memory in proportion to the facts, and not the answers.
// The stores and questions are drawn, and their rows are worked out with a set for each unknown.
import factstore { Builder }
import random { Rng }
import tasks
import ./support/asking { sorted_rows }
import ./support/checking { check }
import ./support/notation { patterns_in }

// A pattern between two unknowns. Its facts give the number of a name for each.
data Link { from: Size, to: Size, facts: List<(Int, Int)> }

fn main() {
  for seed in 0..30 { check_path(seed) }
  for seed in 0..60 { check_tree(seed) }

  // Here each start has a long condition, which many starts have met before.
  check_tree(501)
}

// The path starts from one name, and may go through busy names and quiet ones.
fn check_path(seed: Int) {
  var rng = random.new(seed)
  var links: List<Link> = [Link { from: 0, to: 1, facts: [(0, 0), (0, 1), (0, 2)] }]
  var from_count = 3
  for to in 2..5 + rng.below(10) {
    to_count = draw_name_count(edit rng)
    links.push(Link { from: to - 1, to, facts: draw_facts(from_count, to_count, edit rng) })
    from_count = to_count
  }

  check_choice(links, links.size, "path {seed}", edit rng)
}

// Each unknown hangs from an earlier one, and any may be chosen, so the others make conditions of
// any depth. In some patterns, most names lead nowhere.
fn check_tree(seed: Int) {
  var rng = random.new(seed), links = List<Link>()
  name_counts = List.filled_by(4 + rng.below(9), _ => draw_name_count(edit rng))
  for to in 1..name_counts.size {
    from = if rng.below(2) == 0 { to - 1 } else { rng.below(to) }
    share = [1, 1, 1, 2, 50][rng.below(5)]
    facts = draw_facts(name_counts[from].ceil_div(share), name_counts[to], edit rng)
    links.push(Link { from, to, facts })
  }

  // A condition that nothing meets, but only at its last step.
  if rng.below(5) == 0 {
    facts = List.filled_by(30_000, i => (-1, i))
    links.push(Link { from: links.size, to: links.size + 1, facts })
  }

  check_choice(links, rng.below(name_counts.size), "tree {seed}", edit rng)
}

fn draw_name_count(edit rng: Rng) -> Int { [1, 10, 300, 1000, 1000, 5000][rng.below(6)] }

fn draw_facts(from_count: Int, to_count: Int, edit rng: Rng) -> List<(Int, Int)> {
  List.filled_by(5000 + rng.below(25_000), i => (i % from_count, rng.below(to_count)))
}

// Each link's facts point either way, and the patterns are written in any order.
fn check_choice(links: [Link], chosen: Size, what: Str, edit rng: Rng) {
  var builder = Builder.new(), written = List<Text>()
  for i, link in links {
    is_reversed = rng.below(2) == 1
    (subject, object) = if is_reversed { (link.to, link.from) } else { (link.from, link.to) }
    written.push("${subject}, link {i}, ${object}")
    for (from, to) in link.facts {
      names = if is_reversed { (to, from) } else { (from, to) }
      builder.add("{subject}: {names.0}", "link {i}", "{object}: {names.1}")
    }
  }

  rng.shuffle(edit written)
  image = builder.finish()
  store = factstore.open(image)
  size = store.fact_count()
  limits = tasks.Limits { cpu: :total(100ms + 25us * size), memory: (1 << 20) + 100 * size }
  rows = sorted_rows(store, patterns_in(written.join("; ")), ["{chosen}"], limits)
  expected = names_that_fit(links, chosen, none) else never
  check(rows == expected.map(name => "{chosen}: {name}").sorted(), what)
}

// Returns the names that an unknown can take, by all of its links but one, or none if it has no
// others.
// allow(may-not-terminate): the links make no circle
fn names_that_fit(links: [Link], unknown: Size, left_out: Int?) -> Set<Int>? {
  var fitting: Set<Int>? = none
  for i, link in links {
    if i == left_out or link.from != unknown and link.to != unknown { continue }
    is_from = link.from == unknown
    others = names_that_fit(links, if is_from { link.to } else { link.from }, i)
    var linked = Set<Int>()
    for (from, to) in link.facts {
      (own, other) = if is_from { (from, to) } else { (to, from) }
      if (others?.has(other) else true) and (fitting?.has(own) else true) { linked.add(own) }
    }

    fitting = linked
  }

  fitting
}
