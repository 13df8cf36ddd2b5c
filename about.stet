// The facts about a name: those that have it as their subject or their object.
//
// A *loop* is a fact whose subject is its object. It fits the patterns for both ends, and belongs
// with the facts that have the name as their subject.

part of factstore

// Whether a fact has a name at either end, and has the relation if one is given.
pub spec fn is_about(fact: Names, name: Str, relation: Str?) -> Bool {
  (fact.subject == name or fact.object == name) and fact.fits(none, relation, none)
}

pub spec fn without_loops(facts: [Names]) -> [Names] {
  facts.filter(fact => fact.subject != fact.object)
}

// Whether no fact that has a name as its subject comes after one that doesn't.
pub spec fn has_own_facts_first(facts: [Names], name: Str) -> Bool {
  every j in 0..facts.size {
    every i in 0..j { facts[i].subject == name or facts[j].subject != name }
  }
}

// Returns how many facts are about a name, and have the relation if one is given.
pub fn Store.count_about(self, name: Str, relation: Str? = none) -> Size {
  claim if @is_sound() {
    result == @facts().count(fact => is_about(fact, name, relation))
  }

  claim terminates
  claim never allocates

  outgoing = @count(Pattern { subject: name, relation })
  incoming = @count(Pattern { relation, object: name })
  loops = @count(Pattern { subject: name, relation, object: name })
  proof only_loops_are_counted_twice(@facts(), name, relation)
  outgoing + incoming - loops
}

// Lists the facts about a name that have the relation, if one is given, once each. Those that have
// it as their subject come first, and then those that point at it, each in their pattern's order.
pub fn Store.about(self, name: Str, relation: Str? = none) -> FactsAbout {
  from self
  spec wanted = @facts().filter(fact => is_about(fact, name, relation))
  claim result.count() == @count_about(name, relation)
  claim if @is_sound() { result.is_sound() and is_permutation(result.rest(), wanted) }
  claim if @is_sound() { has_own_facts_first(result.rest(), name) }
  claim if @is_sound() {
    result.rest()
      == @find(Pattern { subject: name, relation }).rest()
        + without_loops(@find(Pattern { relation, object: name }).rest())
  }

  claim terminates
  claim never allocates

  outgoing = @find(Pattern { subject: name, relation })
  incoming = @find(Pattern { relation, object: name })
  proof if @is_sound() {
    groups_have_each_fact_once(@facts(), name, relation, outgoing.rest(), incoming.rest())
  }

  FactsAbout { remaining: @count_about(name, relation), outgoing, incoming }
}

// `incoming` has the loops too, and they're passed over there.
pub type FactsAbout { remaining: Size, outgoing: Matches, incoming: Matches }

// The facts that a sound listing has yet to give.
pub spec fn FactsAbout.rest(self) -> [Names] { @outgoing.rest() + without_loops(@incoming.rest()) }

pub spec fn FactsAbout.is_sound(self) -> Bool {
  @outgoing.is_sound() and @incoming.is_sound() and @remaining == @rest().size
}

// Returns how many facts haven't been listed yet.
pub fn FactsAbout.count(self) -> Size {
  claim if @is_sound() { result == @rest().size }

  @remaining
}

pub FactsAbout is Iterator {
  inline fn next(edit self) -> Fact? {
    claim (result is none) == ((old self).count() == 0)
    claim @count() == max((old self).count() - 1, 0)
    claim if (old self).is_sound() {
      @is_sound()
        and (old self).rest() == if result is some(fact) { [fact.names()] + @rest() } else { [] }
    }

    claim terminates
    claim never allocates

    if @remaining == 0 { return none }
    @remaining -= 1
    if @outgoing.count() > 0 { return @outgoing.next() }
    loop {
      decreases @incoming.count()
      invariant if (old self).is_sound() {
        @incoming.is_sound()
          and without_loops(@incoming.rest()) == without_loops((old self).incoming.rest())
      }

      fact = @incoming.next() else panic("a listing finds the facts that it counted")
      if fact.subject != fact.object { return fact }
    }
  }
}

proof fn only_loops_are_counted_twice(facts: [Names], name: Str, relation: Str?) {
  claim facts.count(fact => is_about(fact, name, relation))
    == facts.count(fact => fact.fits(name, relation, none))
      + facts.count(fact => fact.fits(none, relation, name))
      - facts.count(fact => fact.fits(name, relation, name))
}

proof fn groups_have_each_fact_once(
  facts: [Names],
  name: Str,
  relation: Str?,
  outgoing: [Names],
  incoming: [Names],
) {
  require is_permutation(outgoing, facts.filter(fact => fact.fits(name, relation, none)))
  require is_permutation(incoming, facts.filter(fact => fact.fits(none, relation, name)))

  listed = outgoing + without_loops(incoming)
  wanted = facts.filter(fact => is_about(fact, name, relation))
  claim is_permutation(listed, wanted) and listed.size == wanted.size
  claim has_own_facts_first(listed, name)

  prove every fact in incoming { fact.object == name }
  prove every fact in without_loops(incoming) { fact.subject != name }
  prove is_permutation(listed, wanted)
}
