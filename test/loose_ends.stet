// Facts that are in no answer mustn't lead a question the long way round.
import factstore { Builder }
import random
import tasks
import ./support/asking { count_answers, orders_of }
import ./support/checking { check }
import ./support/notation { patterns_in }

fn main() {
  for idle_makers in [16, 0, 15, 17, 100, 900] { check_million_wares(idle_makers) }
  for seed in 0..40 { check_lopsided_makers(seed) }
}

// All the answers take about a second. The first 4,000 take a few milliseconds.
fn check_million_wares(idle_makers: Int) {
  var builder = Builder.new()
  for i in 0..1_000_000 {
    builder.add("shop {i % 500}", "sells", "ware {i}")
    builder.add("ware {i}", "is made by", "maker {i / 1000}")
  }

  for j in 0..500 { builder.add("shop {j}", "is a", "shop") }
  for j in 0..1000 + idle_makers { builder.add("maker {j}", "is based in", "China") }
  image = builder.finish()
  store = factstore.open(image)

  orders = orders_of("$s, is a, shop; $s, sells, $w; $w, is made by, $m; $m, is based in, China")
  limits = tasks.Limits { cpu: :total(5s), memory: 1 << 20 }
  check(count_answers(store, orders[idle_makers % 24], limits) == 1_000_000, "the million wares")
  for patterns in orders {
    tasks.isolated(tasks.Limits { ..limits, cpu: :total(100ms) }, () => {
      var answers = store.ask(patterns)
      check(patterns[answers.starts_from()].1 == :name("is a"), "where the question starts")
      for _ in 0..4000 { check(answers.next() is not none, "the first wares") }
    })
  }
}

// There are two ways to the answers: through each shop's wares, or for each shop through China's
// makers and all their wares. However the wares are spread over the makers, a question has to take
// about as long as the shorter way.
fn check_lopsided_makers(seed: Int) {
  var rng = random.new(seed), builder = Builder.new()
  (wares, starts) = (100_000, 100)
  shops = if seed % 2 == 0 { 100 } else { 5 }

  // Some makers are busy, some have a ware each, and the rest are idle.
  (busy, small) = (2 << rng.below(7), rng.below(2) * rng.below(100))
  makers = busy + small + starts + rng.below(600)
  busy_wares = if shops == 100 { 90_000 >> rng.below(3) } else { 250 << rng.below(3) }

  // Which way the facts point decides whether the idle makers are listed first or last.
  is_reversed = rng.below(2) == 1
  for i in 0..wares {
    maker = if i < busy_wares {
      "maker {i % busy}"
    } else if i < busy_wares + small {
      "maker {busy + i - busy_wares}"
    } else {
      "foreign maker {i % 1000}"
    }

    builder.add("shop {i % shops}", "sells", "ware {i}")
    link(edit builder, "ware {i}", "is made by", maker, is_reversed)
  }

  for j in 0..starts { builder.add("shop {j % shops}", "opens on", "day {j}") }
  for j in 0..makers {
    link(edit builder, "maker {j}", "is based in", "China", is_reversed)
  }

  image = builder.finish()

  origin = if is_reversed {
    "$m, is made by, $w; China, is based in, $m"
  } else {
    "$w, is made by, $m; $m, is based in, China"
  }

  var patterns = patterns_in("$s, opens on, _; $s, sells, $w; {origin}")
  rng.shuffle(edit patterns)
  expected = (busy_wares + small) * starts / shops
  shorter_way = starts * min(wares / shops, makers + busy_wares + small)
  limits = tasks.Limits { cpu: :total(100ms + 2us * shorter_way + 5us * expected), memory: 1 << 20 }
  check(count_answers(factstore.open(image), patterns, limits) == expected, "store {seed}")
}

fn link(edit builder: Builder, from: Str, relation: Str, to: Str, is_reversed: Bool) {
  if is_reversed { builder.add(to, relation, from) } else { builder.add(from, relation, to) }
}
