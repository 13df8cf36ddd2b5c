// Asks questions under limits on time and memory, for the scripts that test how quick they are.
import factstore { Clause, Store }
import tasks
import ./checking { check }
import ./notation { patterns_in }

// Returns some patterns in every order.
pub fn orders_of(text: Str) -> List<List<Clause>> {
  var orders: List<List<Clause>> = [[]]
  for clause in patterns_in(text) {
    orders = orders.flat_map(order => List.filled_by(order.size + 1, at => {
      var longer = copy order
      longer.insert(at, clause)
      longer
    }))
  }

  orders
}

// Lists and counts a question's answers, in every order.
pub fn check_answers(store: Store, text: Str, expected: Int, limits: tasks.Limits) {
  for patterns in orders_of(text) {
    check(count_answers(store, patterns, limits) == expected, text)
  }
}

// Returns how many answers a question lists, which has to be its count.
pub fn count_answers(store: Store, patterns: [Clause], limits: tasks.Limits) -> Int {
  listed = tasks.isolated(limits, () => {
    var total = 0
    for _ in store.ask(patterns) { total += 1 }
    total
  })

  check(tasks.isolated(limits, () => store.ask(patterns).count()) == listed, "a question's count")
  listed
}

pub fn check_rows(store: Store, text: Str, chosen: [Str], expected: Int, limits: tasks.Limits) {
  for patterns in orders_of(text) {
    check(sorted_rows(store, patterns, chosen, limits).size == expected, text)
  }
}

// Returns a line for each row that a choice lists, which have to be as many as its count.
pub fn sorted_rows(
  store: Store,
  patterns: [Clause],
  chosen: [Str],
  limits: tasks.Limits,
) -> List<Text> {
  rows = tasks.isolated(limits, () => store.choose(patterns, chosen).map(row => row.join(", ")))
  counted = tasks.isolated(limits, () => store.choose(patterns, chosen).count())
  check(counted == rows.size, "a choice's count")
  rows.sorted()
}
