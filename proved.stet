// Laws about several calls. This file is only here for its proofs, and users can't import it.
import ./factstore { Answer, Clause, Fact, Names, Pattern, Role, RowNames, Store, row_names }

// A pattern's count agrees with its listing.
pub fn count_by_listing(store: Store, pattern: Pattern) -> Int {
  claim result == store.count(pattern)

  var matches = store.find(pattern), listed = 0
  while matches.next() is not none {
    invariant listed + matches.count() == store.count(pattern)

    listed += 1
  }

  listed
}

// A listing that's run to its end gives every fact that fits and no other, once each.
pub fn listing(store: Store, pattern: Pattern) -> List<Fact> {
  from store
  spec fitting = store.facts().filter(fact => pattern.fits(fact))
  claim if store.is_sound() { is_permutation(result.map(fact => fact.names()), fitting) }

  var matches = store.find(pattern), listed = List<Fact>()
  spec all = matches.rest()
  while matches.next() is some(fact) {
    invariant if store.is_sound() {
      matches.is_sound() and listed.map(each => each.names()) + matches.rest() == all
    }

    listed.push(fact)
  }

  listed
}

// A listing about a name that's run to its end gives every fact that has the name at either end and
// no other, once each, and its count was the number of them. The name's own facts come first.
pub fn listing_about(store: Store, name: Str, relation: Str?) -> (Int, List<Fact>) {
  from store
  spec wanted = store.facts().filter(fact => factstore.is_about(fact, name, relation))
  claim result.0 == result.1.size
  claim if store.is_sound() {
    given = result.1.map(fact => fact.names())
    is_permutation(given, wanted) and factstore.has_own_facts_first(given, name)
  }

  count = store.count_about(name, relation)
  var facts = store.about(name, relation), listed = List<Fact>()
  spec all = facts.rest()
  while facts.next() is some(fact) {
    invariant listed.size + facts.count() == count
    invariant if store.is_sound() {
      facts.is_sound() and listed.map(each => each.names()) + facts.rest() == all
    }

    listed.push(fact)
  }

  (count, listed)
}

// A join that's run to its end gives every two facts that fit and agree, once each, and its count
// was the number of them.
pub fn joined(
  store: Store,
  left: Pattern,
  right: Pattern,
  on: [(Role, Role)],
) -> (Int, List<(Fact, Fact)>) {
  from store
  claim if store.is_sound() {
    store.is_join(result.1.map(pair => names_of(pair)), left, right, on)
  }

  claim if store.is_sound() { result.0 == result.1.size }

  var join = store.join(left, right, on), listed = List<(Fact, Fact)>()
  count = join.count()
  spec all = join.rest()
  while join.next() is some(pair) {
    invariant if store.is_sound() {
      join.is_sound() and listed.map(each => names_of(each)) + join.rest() == all
    }

    listed.push(pair)
  }

  (count, listed)
}

spec fn names_of(pair: (Fact, Fact)) -> (Names, Names) { (pair.0.names(), pair.1.names()) }

// A question that's run to its end gives every answer once and nothing else, and its count was the
// number of them.
pub fn answered(store: Store, patterns: [Clause]) -> (Int, List<Answer>) {
  from store
  claim if succeeds and store.is_sound() {
    given = result.1.map(answer => answer.names())
    result.0 == given.size
      and given.all_distinct(facts => facts)
      and every facts: [Names] { given.has(facts) == store.is_answer(patterns, facts) }
  }

  var answers = store.ask(patterns), listed = List<Answer>()
  count = answers.count()
  spec all = answers
  while answers.next() is some(answer) {
    invariant if store.is_sound() {
      given = listed.map(each => each.names())
      answers.is_sound()
        and given.all_distinct(facts => facts)
        and (every facts in given { not answers.will_give(facts) })
        and every facts: [Names] {
          all.will_give(facts) == (given.has(facts) or answers.will_give(facts))
        }
    }

    listed.push(answer)
  }

  prove if store.is_sound() { all.is_rest(listed.map(each => each.names())) }
  (count, listed)
}

// A choice that's run to its end gives each row that some answer has, once, and no other, and its
// count was the number of them.
pub fn chosen_rows(store: Store, patterns: [Clause], chosen: [Str]) -> (Int, List<List<Str>>) {
  from store
  claim if succeeds and store.is_sound() {
    given = result.1.map(row => row_names(row))
    result.0 == given.size
      and given.all_distinct(row => row)
      and every row: RowNames { given.has(row) == store.is_row(patterns, chosen, row) }
  }

  var rows = store.choose(patterns, chosen), listed = List<List<Str>>()
  count = rows.count()
  spec all = rows
  while rows.next() is some(next) {
    invariant if store.is_sound() {
      given = listed.map(each => row_names(each))
      rows.is_sound()
        and given.all_distinct(row => row)
        and (every row in given { not rows.will_give(row) })
        and every row: RowNames {
          all.will_give(row) == (given.has(row) or rows.will_give(row))
        }
    }

    listed.push(next)
  }

  prove if store.is_sound() { all.is_rest(listed.map(each => row_names(each))) }
  (count, listed)
}
