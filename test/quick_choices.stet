// Choosing has to be quick and small, however many answers there are behind its rows.
import factstore { Builder, Clause }
import random
import tasks
import ./support/asking { orders_of, sorted_rows }
import ./support/checking { check }
import ./support/notation { patterns_in }

const quick = tasks.Limits { cpu: :total(1s), memory: 8 << 20 }

fn main() {
  for title_count in [2, 1, 3, 4, 5] { check_titles(title_count) }
  check_one_prizewinner()
  check_long_conditions()
  check_far_end()
  check_alike_unknowns()
  check_room_for_both_ends()
}

// Returns some patterns as they're written, backward, and in eight other orders.
fn some_orders_of(text: Str) -> List<List<Clause>> {
  var patterns = patterns_in(text), rng = random.new(1)
  var orders: List<List<Clause>> = [patterns, patterns.reversed()]
  for _ in 0..8 {
    rng.shuffle(edit patterns)
    orders.push(patterns)
  }

  orders
}

fn numbered(kind: Str, count: Size) -> List<Text> {
  List.filled_by(count, i => "{kind} {i}").sorted()
}

fn films(title_count: Int, prizewinner_count: Int) -> List<u8> {
  var builder = Builder.new()
  for i in 0..5000 {
    builder.add("film {i}", "is a", "film")
    for k in 0..title_count { builder.add("film {i}", "is titled", "title {i} {k}") }
    for k in 0..30 {
      builder.add("film {i}", "stars", "actor {(i + k) % 5000}")
      builder.add("film {i}", "employs", "worker {(i + k) % 5000}")
      builder.add("film {i}", "was shown at", "cinema {(i + k) % 5000}")
    }

    for k in 0..3 {
      if i < prizewinner_count { builder.add("actor {i}", "won", "prize {k}") }
      builder.add("worker {i}", "holds", "diploma {k}")
      builder.add("cinema {i}", "has", "screen {k}")
    }
  }

  builder.finish()
}

// Chooses the titles of the films that meet three conditions.
fn check_films(image: [u8], expected: [Text]) {
  store = factstore.open(image)
  conditions = "$f, stars, $a; $a, won, _; $f, employs, $w; $w, holds, _; $f, was shown at, $c"
  for patterns in some_orders_of("$f, is a, film; $f, is titled, $t; {conditions}; $c, has, _") {
    check(sorted_rows(store, patterns, ["t"], quick) == expected.sorted(), "the films' titles")
  }
}

fn check_titles(title_count: Int) {
  titles = List.filled_by(5000 * title_count, i => "title {i / title_count} {i % title_count}")
  check_films(films(title_count, 5000), titles)
}

fn check_one_prizewinner() {
  check_films(films(2, 1), List.filled_by(60, i => "title {(4971 + i / 2) % 5000} {i % 2}"))
}

// Each step of a condition has more matches than the first step of the next, and the last step to
// what's chosen has the most. So the cheapest pattern is always in another group.
fn check_long_conditions() {
  var builder = Builder.new()
  for i in 0..500 {
    builder.add("film {i}", "is a", "film")
    for k in 0..20 { builder.add("film {i}", "has", "part {(i + k) % 500}") }
    for k in 0..30 { builder.add("part {i}", "uses", "tool {(i + k) % 500}") }
    for k in 0..40 {
      builder.add("tool {i}", "is sold in", "town {(i + k) % 500}")
    }
  }

  image = builder.finish()
  store = factstore.open(image)
  chains = List.filled_by(4, i => "$f, has, $p{i}; $p{i}, uses, $t{i}; $t{i}, is sold in, $n{i}")
  fitting_facts = 500 + chains.size * 500 * (20 + 30 + 40)
  limits = tasks.Limits { cpu: :total(3s), memory: 100 * fitting_facts }
  for patterns in some_orders_of("$f, is a, film; {chains.join("; ")}") {
    check(sorted_rows(store, patterns, ["f", "p0"], limits).size == 10_000, "the films' parts")
    check(sorted_rows(store, patterns, ["n0"], limits) == numbered("town", 500), "the films' towns")
  }
}

// There are 4,096,000,000 answers.
fn check_far_end() {
  var builder = Builder.new()
  for i in 0..1000 {
    for k in 0..40 {
      builder.add("person {i}", "knows", "person {(40 * i + k) % 1000}")
    }
  }

  image = builder.finish()
  store = factstore.open(image)
  near = "person 0, knows, $a; $a, knows, $b; $b, knows, $c"
  for patterns in some_orders_of("{near}; $c, knows, $d; $d, knows, $e; $e, knows, $f") {
    rows = sorted_rows(store, patterns, ["f"], tasks.Limits { ..quick, memory: 2 << 20 })
    check(rows == numbered("person", 1000), "the people who are six steps away")
  }
}

fn check_alike_unknowns() {
  var builder = Builder.new()
  for i in 0..30_000 { builder.add("town {i}", "is a", "port") }
  image = builder.finish()
  store = factstore.open(image)
  for patterns in orders_of("$t, is a, $k; $o, is a, $k") {
    for label in ["t", "o"] {
      check(sorted_rows(store, patterns, [label], quick) == numbered("town", 30_000), "the ports")
      check(store.choose(patterns, [label]).starts_from() == 0, "where the ports start")
    }
  }
}

// Each start comes to each person at each step. Remembering all of that would take far more room
// than the facts and the rows do.
fn check_room_for_both_ends() {
  var builder = Builder.new()
  for i in 0..200 {
    for k in 0..20 {
      builder.add("person {i}", "knows", "person {(20 * i + k) % 200}")
    }

    for k in 0..21 { builder.add("person {i}", "likes", "song {k}") }
  }

  image = builder.finish()
  text = "$a, knows, $b; $b, knows, $c; $c, knows, $d; $d, knows, $e; $e, likes, $s"
  limits = tasks.Limits { cpu: :total(15s), memory: 3 << 20 }
  rows = sorted_rows(factstore.open(image), patterns_in(text), ["a", "s"], limits)
  check(rows.size == 200 * 21, "the songs that are four steps from each person")
}
