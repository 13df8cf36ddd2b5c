// Facts that are in no answer mustn't lead a question the long way round.
import factstore { Builder }
import tasks
import ./support/asking { check, count_answers, orders_of }

const wares_from_china = "$s, is a, shop; $s, sells, $w; $w, is made by, $m; $m, is based in, China"

fn main() {
  for idle_makers in [16, 0, 15, 17, 100, 900] { check_million_wares(idle_makers) }
}

// All the answers take about a second. The first 4,000 take a few milliseconds.
fn check_million_wares(idle_makers: Int) {
  var builder = Builder.new()
  for i in 0..1_000_000 {
    builder.add("shop {i % 500}", "sells", "ware {i}")
    builder.add("ware {i}", "is made by", "maker {i / 1000}")
  }

  for j in 0..500 { builder.add("shop {j}", "is a", "shop") }
  for j in 0..1000 + idle_makers { builder.add("maker {j}", "is based in", "China") }
  image = builder.finish()
  store = factstore.open(image)

  orders = orders_of(wares_from_china)
  limits = tasks.Limits { cpu: :total(5s), memory: 1 << 20 }
  check(count_answers(store, orders[idle_makers % 24], limits) == 1_000_000, "the million wares")
  for patterns in orders {
    tasks.isolated(tasks.Limits { ..limits, cpu: :total(100ms) }, () => {
      var answers = store.ask(patterns)
      check(patterns[answers.starts_from()].1 == :name("is a"), "where the question starts")
      for _ in 0..4000 { check(answers.next() is not none, "the first wares") }
    })
  }
}
