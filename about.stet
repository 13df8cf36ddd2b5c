// The facts about a name: those that have it as their subject or their object.
//
// A *loop* is a fact whose subject is its object. It fits the patterns for both ends, and belongs
// with the facts that have the name as their subject.

part of factstore

// Returns how many facts are about a name, and have the relation if one is given.
pub fn Store.count_about(self, name: Str, relation: Str? = none) -> Size {
  outgoing = @count(Pattern { subject: name, relation })
  incoming = @count(Pattern { relation, object: name })
  loops = @count(Pattern { subject: name, relation, object: name })
  outgoing + incoming - loops
}

// Lists the facts about a name that have the relation, if one is given, once each. Those that have
// it as their subject come first, and then those that point at it, each in their pattern's order.
pub fn Store.about(self, name: Str, relation: Str? = none) -> FactsAbout {
  from self

  FactsAbout {
    remaining: @count_about(name, relation),
    outgoing: @find(Pattern { subject: name, relation }),
    incoming: @find(Pattern { relation, object: name }),
  }
}

// `incoming` has the loops too, and they're passed over there.
pub type FactsAbout { remaining: Size, outgoing: Matches, incoming: Matches }

// Returns how many facts haven't been listed yet.
pub fn FactsAbout.count(self) -> Size { @remaining }

pub FactsAbout is Iterator {
  inline fn next(edit self) -> Fact? {
    if @remaining == 0 { return none }
    @remaining -= 1
    if @outgoing.count() > 0 { return @outgoing.next() }
    loop {
      fact = @incoming.next() else panic("a listing finds the facts that it counted")
      if fact.subject != fact.object { return fact }
    }
  }
}
