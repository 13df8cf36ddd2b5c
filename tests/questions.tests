import factstore { Answers, BadQuestion, Clause, Rows, Store, Term }
import random { Rng }
import ../test/support/notation { patterns_in }
import ./plain_questions { check_choice, check_question, labels_in }
import ./samples { DrawnFact, OwnedFact, facts_of, friends, image_of, names, owned, skewed_facts }

const towns: List<OwnedFact> = [
  ("Delft", "lies in", "South Holland"),
  ("Leiden", "lies in", "South Holland"),
  ("Haarlem", "lies in", "North Holland"),
  ("Bruges", "lies in", "West Flanders"),
  ("South Holland", "is part of", "Netherlands"),
  ("North Holland", "is part of", "Netherlands"),
  ("West Flanders", "is part of", "Belgium"),
  ("Delft", "has", "university"),
  ("Leiden", "has", "university"),
  ("Leiden", "has", "museum"),
  ("Haarlem", "has", "museum"),
  ("Bruges", "has", "museum"),
  ("lies in", "is a", "containment"),
  ("is part of", "is a", "containment"),
]

// Returns a line for each answer, with the names that some unknowns took.
fn names_taken(take answers: Answers, labels: [Str]) -> List<Text> {
  (take answers).map(answer => labels.map(label => answer.name(label) else "?").join(", ")).sorted()
}

fn lines_of(take rows: Rows) -> List<Text> { (take rows).map(row => row.join(", ")).sorted() }

test "an answer has a fact for each pattern, and a name for each unknown" {
  bytes = image_of(towns)
  store = factstore.open(bytes)
  var answers = store.ask([
    (:unknown("t"), :name("has"), :name("museum")),
    (:unknown("t"), :name("lies in"), :unknown("p")),
    (:unknown("p"), :name("is part of"), :name("Netherlands")),
  ])

  leiden = try (copy answers).first_where(answer => answer.name("t") == "Leiden")
  expect leiden.facts.map(fact => owned(fact)) == [towns[9], towns[1], towns[4]]
  expect leiden.name("p") == "South Holland" and leiden.name("z") is none
  expect answers.starts_from() == 2 and answers.count() == 2
  expect answers.next() is not none and answers.count() == 1
}

// Returns the towns in a province. The names borrow the image, and not the question or its answers.
fn towns_in(store: Store, province: Str) -> List<Str> {
  from store

  patterns: List<Clause> = [(:unknown("t"), :name("lies in"), :name(province))]
  var found = List<Str>()
  for answer in store.ask(patterns) { found.push(answer.facts[0].subject) }
  for row in store.choose(patterns, ["t"]) { found.push(row[0]) }
  found
}

test "facts and rows outlive their question" {
  bytes = image_of(towns)
  store = factstore.open(bytes)
  expect towns_in(store, "West Flanders") == ["Bruges", "Bruges"]
}

test "the order of the patterns changes neither the names nor the start" {
  bytes = image_of(towns)
  store = factstore.open(bytes)
  written = patterns_in("$t, has, museum; $t, lies in, $p; $p, is part of, Netherlands")
  order = each([0, 1, 2], [0, 2, 1], [1, 0, 2], [1, 2, 0], [2, 0, 1], [2, 1, 0])
  answers = store.ask(order.map(i => written[i]))
  expect names_taken(answers, ["t", "p"]) == ["Haarlem, North Holland", "Leiden, South Holland"]
  expect order[answers.starts_from()] == 2
}

test "answers that differ only at a blank are different answers" {
  bytes = image_of(towns)
  store = factstore.open(bytes)
  answers = store.ask(patterns_in("$t, has, _; $t, lies in, $p; $p, is part of, $c"))
  expect names_taken(answers, ["t"]) == ["Bruges", "Delft", "Haarlem", "Leiden", "Leiden"]
}

test "choosing gives each different row once, with its names in the order chosen" {
  bytes = image_of(towns)
  store = factstore.open(bytes)
  patterns = patterns_in("$t, has, _; $t, lies in, $p; $p, is part of, $c")
  expect lines_of(store.choose(patterns, ["c"])) == ["Belgium", "Netherlands"]
  expect lines_of(store.choose(patterns, ["c", "t"]))
    == ["Belgium, Bruges", "Netherlands, Delft", "Netherlands, Haarlem", "Netherlands, Leiden"]
  expect lines_of(store.choose(patterns, ["c", "c"]))
    == ["Belgium, Belgium", "Netherlands, Netherlands"]
  expect store.choose(patterns, []).map(row => row.size) == [0]
  expect lines_of(store.choose(patterns_in("_, $r, _"), ["r"]))
    == ["has", "is a", "is part of", "lies in"]
}

test "a row that's reached along several paths comes once" {
  bytes = image_of(friends)
  store = factstore.open(bytes)
  patterns = patterns_in("a, knows, $x; $x, knows, $y; $y, knows, $z")
  expect store.ask(patterns).count() == 4
  expect lines_of(store.choose(patterns, ["z"])) == ["b", "e"]

  var rows = store.choose(patterns, ["x", "z"])
  expect lines_of(rows) == ["b, b", "b, e", "c, b", "c, e"]
  expect rows.next() is not none and rows.count() == 3
}

test "a question with no patterns is refused, and so is choosing an unknown that it lacks" {
  bytes = image_of(towns)
  store = factstore.open(bytes)
  expect store.ask([]) fails BadQuestion.no_patterns
  expect store.choose([], []) fails BadQuestion.no_patterns
  expect store.choose([], ["z"]) fails BadQuestion.no_patterns

  patterns = patterns_in(each("$t, has, _; $t, lies in, $p", "$t, z, Atlantis"))
  expect store.choose(patterns, ["t", "z", "y"]) fails BadQuestion.no_such_unknown("z")
}

test "a refused question prints its reason" {
  bytes = image_of(friends)
  store = factstore.open(bytes)
  var reasons = List<Text>()
  _ = store.ask([]) catch problem { reasons.push("{problem}") }
  _ = store.choose(patterns_in("$x, knows, $y"), ["x", "z"]) catch problem {
    reasons.push("{problem}")
  }

  expect reasons == [
    "a question needs at least one pattern",
    "none of the question's patterns has the unknown \"z\"",
  ]
}

test "an empty store has no answers and no rows" {
  bytes = image_of([])
  store = factstore.open(bytes)
  patterns = patterns_in("_, _, _; $x, $r, $y")
  var answers = store.ask(patterns)
  expect answers.count() == 0 and answers.starts_from() == 0 and answers.next() is none
  expect lines_of(store.choose(patterns, ["x"])) == []
  expect lines_of(store.choose(patterns, [])) == []
}

test "a trusted image gives the same answers as a checked one, in the same order" {
  bytes = image_of(friends)
  (checked, trusted) = (factstore.open(bytes), factstore.open_trusted(bytes))
  patterns = patterns_in("$x, knows, $y; $y, knows, $z")
  answers = checked.ask(patterns).map(answer => answer.facts)
  expect answers.size == 7 and trusted.ask(patterns).map(answer => answer.facts) == answers

  rows = checked.choose(patterns, ["x", "z"])
  expect lines_of(rows) == ["a, d", "b, b", "b, e", "c, b", "c, e", "d, d"]
  expect trusted.choose(patterns, ["x", "z"]).list() == rows.list()

  about_d = checked.about("d").list()
  expect about_d.size == 4 and trusted.about("d").list() == about_d
  expect checked.count_about("d") == 4 and trusted.count_about("d") == 4
}

test "labels that differ only in case are different" {
  bytes = image_of(friends)
  store = factstore.open(bytes)
  patterns = patterns_in("$t, knows, $T")
  expect store.ask(patterns).count() == 6
  expect lines_of(store.choose(patterns, ["t"])) == ["a", "b", "c", "d"]
  expect store.ask(patterns_in("$t, knows, $t")).count() == 0
}

test "names that only look alike are kept apart, and come back unchanged" {
  subjects: List<Text> = ["caf\u{e9}", "cafe\u{301}", "a", "a\u{0}", "a\tb\n"]
  expect subjects.map(name => name.size) == [5, 6, 1, 2, 4]
  bytes = image_of(subjects.map(name => (name, "is", "x")))
  store = factstore.open(bytes)
  expect store.fact_count() == 5
  expect lines_of(store.choose(patterns_in("$s, is, x"), ["s"])) == subjects.sorted()
  expect subjects.all(name => store.count_about(name) == 1)
}

test "a copy of a half-taken choice goes on by itself" {
  bytes = image_of(List.filled_by(40_000, n => ("person {n / 40}", "knows", "person {n % 1000}")))
  store = factstore.open(bytes)
  near = "person 0, knows, $a; $a, knows, $b; $b, knows, $c"
  patterns = patterns_in("{near}; $c, knows, $d; $d, knows, $e; $e, knows, $f")
  var rows = store.choose(patterns, ["f"]), taken = Set<Text>()
  for _ in 0..400 { taken.add((try rows.next())[0]) }
  var copied = copy rows
  expect taken.size == 400 and rows.count() == 600 and copied.count() == 600

  var rest = List<Str>()
  while rows.next() is some(row) { rest.push(row[0]) }
  expect rest.size == 600 and not rest.any(name => taken.has(name))
  for name in rest { expect (try copied.next())[0] == name }
  expect copied.next() is none
}

test "an unknown may be a subject and a relation, and a tie goes to the earlier pattern" {
  bytes = image_of(towns)
  store = factstore.open(bytes)
  answers = store.ask(patterns_in("$r, is a, containment; Delft, $r, $x"))
  expect names_taken(answers, ["r", "x"]) == ["lies in, South Holland"]
  expect answers.starts_from() == 0
}

test "patterns that share no unknown give every combination" {
  bytes = image_of(towns)
  store = factstore.open(bytes)
  patterns = patterns_in("$t, has, university; _, is part of, $c")
  expect store.ask(patterns).count() == 6 and store.choose(patterns, ["c"]).count() == 2

  with_atlantis = patterns + patterns_in("$t, lies in, Atlantis")
  var lost = store.ask(with_atlantis)
  expect lost.count() == 0 and lost.starts_from() == 2 and lost.next() is none
  expect lines_of(store.choose(with_atlantis, [])) == []
}

test "a name isn't an unknown, however it's spelled" {
  bytes = image_of(towns)
  expect factstore.open(bytes).ask([(:name("$t"), :blank, :blank)]).count() == 0

  odd = image_of([("$t", "t", "_"), ("t", "t", "")])
  store = factstore.open(odd)
  expect names_taken(store.ask([(:name("$t"), :name("t"), :unknown("t"))]), ["t"]) == ["_"]
  expect names_taken(store.ask([(:unknown(""), :blank, :name(""))]), [""]) == ["t"]
}

test "an unknown may be twice in a pattern, and a fact may serve several patterns" {
  bytes = image_of(["aa", "ab", "bc", "ca"].map(ends => (ends[..1], "knows", ends[1..])))
  store = factstore.open(bytes)
  expect names_taken(store.ask(patterns_in("$x, knows, $x")), ["x"]) == ["a"]
  circles = store.ask(patterns_in("$x, knows, $y; $y, knows, $z; $z, knows, $x"))
  expect names_taken(circles, ["x", "y", "z"]) == ["a, a, a", "a, b, c", "b, c, a", "c, a, b"]
}

test "every pattern of blanks and two unknowns, before and after another" {
  facts = facts_of([(0, 1, 2), (2, 1, 3), (2, 2, 2), (1, 3, 2), (0, 1, 1), (3, 3, 0), (1, 2, 1)])
  bytes = image_of(facts)
  store = factstore.open(bytes)
  terms: List<Term> = [:blank, :unknown("x"), :unknown("y")]
  all: List<Clause> = List.filled_by(27, i => (terms[i % 3], terms[i / 3 % 3], terms[i / 9]))
  for first in all {
    check_question(store, facts, [first])
    for second in all { check_question(store, facts, [first, second]) }
  }
}

// Drawn names would seldom match, so each pattern is made from a fact. Labels are spelled like
// names.
fn draw_question(facts: [OwnedFact], size: Size, edit rng: Rng) -> List<Clause> {
  label_count = 1 + rng.below(names.size)
  List.filled_by(size, _ => {
    fact = facts[rng.below(facts.size)]
    (
      draw_term(fact.0, label_count, edit rng),
      draw_term(fact.1, label_count, edit rng),
      draw_term(fact.2, label_count, edit rng),
    )
  })
}

fn draw_term(name: Str, label_count: Int, edit rng: Rng) -> Term {
  match rng.below(8) {
    0 => :blank
    1..=3 => :name(name)
    else => :unknown(names[rng.below(label_count)])
  }
}

type FewFacts = List<DrawnFact> where it.size <= 14

test "questions agree with the plain version" (drawn: FewFacts, seed: Int) {
  facts = facts_of(drawn)
  bytes = image_of(facts)
  store = factstore.open(bytes)
  var rng = random.new(seed)

  // The last of these may not be in the store.
  models = facts + facts_of([(1, 2, 3)])
  for size in [1, 2, 2, 3, 3, 3, 4, 4, 5] {
    patterns = draw_question(models, size, edit rng)
    check_question(store, facts, patterns)
    labels = labels_in(patterns)
    for chosen_count in 0..=min(labels.size, 3) {
      chosen = List.filled_by(chosen_count, _ => labels[rng.below(labels.size)][..])
      check_choice(store, facts, patterns, chosen)
    }
  }
}

// Each question has a part that can be passed over for some facts and not for others.
test "no answer or row is lost by going back several patterns at once" {
  var rng = random.new(each(0..20))
  facts: List<OwnedFact> = List.filled_by(24, i => ("{rng.below(6)}", "r{i % 4}", "{rng.below(6)}"))
  bytes = image_of(facts)
  store = factstore.open(bytes)
  for question in [
    "$a, r0, $b; $a, r1, $c; $c, r2, _; $b, r3, $d; $d, r0, $e; $e, r1, $b",
    "$a, r0, _; $a, _, $b; $c, r2, $d; $d, r3, $c",
    "_, r3, _; $a, r1, $b; $c, r2, $d; $c, r0, $d; $b, r1, $e",
  ] {
    patterns = patterns_in(question)
    check_question(store, facts, patterns)
    for chosen in ["a", "b", "d", "b c", "d a"] {
      check_choice(store, facts, patterns, chosen.words().list())
    }
  }
}

// These come to the same names by many ways, and some fill the room that there is to remember them.
test "no row is lost by turning back at names that have been had" {
  var rng = random.new(each(0..6))
  facts: List<OwnedFact> = List.filled_by(40, i => ("{rng.below(9)}", "r{i % 2}", "{rng.below(9)}"))
  bytes = image_of(facts)
  store = factstore.open(bytes)
  for question in [
    "$a, r0, $b; $b, _, $c; $c, r1, $d; $d, r0, $e",
    "$a, $r, $b; $b, r0, $c; $c, $r, $d; $e, r1, $d; $e, r0, $a",
  ] {
    for chosen in ["e", "a e", "b d", "a b e"] {
      check_choice(store, facts, patterns_in(question), chosen.words().list())
    }
  }
}

test "questions over long lists agree with the plain version" {
  facts = skewed_facts(3, 400)
  bytes = image_of(facts)
  question = each(
    "$a, relation 1, $b; $b, _, $c; $c, $r, $d",
    "$a, relation 0, $b; $c, relation 1, $b; $a, $r, $d; $c, $r, $d",
    "$a, relation 2, $b; $a, _, $b; _, relation 6, _",
  )

  store = factstore.open(bytes)
  check_question(store, facts, patterns_in(question))
  check_choice(store, facts, patterns_in(question), ["b"])
}
